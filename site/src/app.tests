// These open the page with a GPU. The world is the same on every run, so a test makes a twin of it
// to learn where each thing should be, and then looks for it in the picture.
import shading { Vec2, vec2 }
import test_tabs { BrowserTab, css, open_blank_tab, wait }
import ./motion/cell { Cell }
import ./page/lens { Lens }
import ./world { World }

with test_tabs

const fitted: Lens = Lens.fit(vec2(800, 560), Cell {})

// The page starts paused for someone who has asked for less motion.
fn open_page() -> BrowserTab {
  tab = open_blank_tab()
  tab.add_gpu()
  tab.set_reduced_motion(true)
  tab.resize(800, 560)
  tab.set_gpu_drawing(false)
  tab.visit("/")
  wait(50ms)
  tab
}

// Drawing is slow without a real GPU, so it's only turned on for the frames that a test looks at.
fn look(tab: BrowserTab) {
  tab.set_gpu_drawing(true)
  wait(35ms)
  tab.set_gpu_drawing(false)
}

fn point_at(tab: BrowserTab, at: Vec2) {
  pixel = fitted.to_pixel(at).to_f64()
  tab.point_at(css("canvas"), pixel.x, pixel.y)
}

fn tap(tab: BrowserTab, at: Vec2) {
  point_at(tab, at)
  tab.pointer_down()
  tab.pointer_up()
  wait(50ms)
}

// Whether the picture has about this color at a place in the cell.
fn shows(tab: BrowserTab, at: Vec2, hex: Int) -> Bool {
  pixel = fitted.to_pixel(at).to_f64()
  seen = tab.color_at(css("canvas"), pixel.x, pixel.y)
  errors = [Int(seen.r) - (hex >> 16), Int(seen.g) - ((hex >> 8) & 255), Int(seen.b) - (hex & 255)]
  errors.all(error => error.abs() <= 40)
}

test "each word is drawn at its knot, in the color of its bead" {
  set_time_limit(3m)
  tab = open_page()
  look(tab)
  knots = World(:rare_word).tracks[1].rope.knots
  for k, hex in [0x45e3cd, 0xffc247, 0xff80b8, 0xa5e35a, 0x5aa7ff] {
    expect shows(tab, knots[k] - vec2(0, 0.29), hex)
  }
}

test "each bead's station is drawn in its color" {
  set_time_limit(3m)
  tab = open_page()
  look(tab)
  stations = World(:rare_word).swarm.stations
  for k, hex in [0xffc247, 0xa5e35a, 0x45e3cd, 0x5aa7ff, 0xb98cff, 0xff80b8] {
    expect shows(tab, stations[k].at, hex)
  }
}

test "choosing a lesson shows its hint and its strands" {
  set_time_limit(3m)
  tab = open_page()
  tab.click("Roundabout")
  look(tab)
  expect tab.has_text(css(".hint"), "Nine readers")
  expect shows(tab, World(:roundabout).tracks[2].rope.knots[0] - vec2(0, 0.29), 0xff80b8)
}

test "without a GPU the page says so, and it draws again when the GPU comes back" {
  set_time_limit(3m)
  tab = open_page()
  expect not tab.is_visible("This page needs WebGPU.")
  tab.lose_gpu()
  wait(3s)
  expect tab.is_visible("This page needs WebGPU.")
  wait(5s)
  look(tab)
  expect shows(tab, World(:rare_word).swarm.stations[0].at, 0xffc247)
}

test "a word's card offers its synonyms, and swaps it here or throughout" {
  set_time_limit(3m)
  tab = open_page()
  tab.click("Rivals")
  knots = World(:rivals).tracks[0].rope.knots
  tap(tab, knots[13])
  expect tab.texts(css(".picker hgroup > *")) == ["UCA means serine", "Word 14 of strand A"]
  expect tab.texts(css(".synonym b")) == ["AGC", "UCC", "UCA"]
  expect tab.texts(css(".synonym span")) == ["36 carriers", "3 carriers", "1 carrier"]
  expect tab.texts(css(".synonym small"))[0] == "36 free"
  tab.click(css(".synonym b", text: "UCC"))
  expect not tab.is_visible(css(".picker"))

  tap(tab, knots[15])
  tab.click("Swap all 5 on this strand")
  tab.click(css(".synonym b", text: "AGC"))
  tap(tab, knots[15])
  expect tab.is_visible("AGC means serine")
  tab.click("Next word")
  tab.click("Next word")
  expect tab.texts(css(".picker hgroup > *")) == ["UCC means serine", "Word 18 of strand A"]
  tab.press("escape")
  expect not tab.is_visible(css(".picker"))
}

// Which word of which strand is at a place, as its card says.
fn word_at(tab: BrowserTab, at: Vec2) -> Text {
  tab.click("Swap")
  tap(tab, at)
  said = tab.texts(css(".picker p")).join("")
  tab.press("escape")
  said
}

test "the scissors show where they'll cut, cut there, and say why when they can't" {
  set_time_limit(3m)
  tab = open_page()
  rope = World(:rare_word).tracks[1].rope
  tab.click("Cut")
  tap(tab, rope.point(1))
  expect tab.has_text(css(".toast"), "too near the end")
  point_at(tab, rope.point(9.3))
  look(tab)
  expect shows(tab, rope.point(9.5) - rope.up(9.5) * 1.3, 0xffffff)
  tap(tab, rope.point(9.3))
  expect word_at(tab, rope.point(9)) == "Word 10 of strand B"
  expect word_at(tab, rope.point(10)) == "Word 1 of strand C"
}

test "the loop tool closes a strand, and a word's card opens it again" {
  set_time_limit(3m)
  tab = open_page()
  knot = World(:rare_word).tracks[0].rope.knots[5]
  tab.press("l")
  tap(tab, knot)
  tab.press("s")
  tap(tab, knot)
  tab.click("Open the loop")
  tap(tab, knot)
  expect tab.is_visible("Make a loop")
}

test "dropping a strand's end on another's start joins them" {
  set_time_limit(3m)
  tab = open_page()
  rope = World(:rare_word).tracks[0].rope
  tap(tab, rope.point(10))
  tab.click("Cut before it")
  expect word_at(tab, rope.point(12)) == "Word 3 of strand C"
  point_at(tab, rope.point(9))
  tab.pointer_down()
  point_at(tab, rope.point(11))
  tab.pointer_up()
  expect word_at(tab, rope.point(12)) == "Word 13 of strand A"
}

test "a pinch zooms in, and a tap still finds the word that's under it" {
  set_time_limit(3m)
  tab = open_page()
  middle = fitted.origin.to_f64()
  for finger, side in [-1.0, 1.0] {
    tab.finger_down(css("canvas"), middle.x + side * 50.0, middle.y, finger: finger + 1)
  }

  for finger, side in [-1.0, 1.0] {
    tab.finger_move(css("canvas"), middle.x + side * 100.0, middle.y, finger: finger + 1)
  }

  for finger in 1..=2 { tab.finger_up(finger: finger) }
  knot = World(:rare_word).tracks[0].rope.knots[24]
  look(tab)
  expect shows(tab, (knot - vec2(0, 0.29)) * 2.0, 0x45e3cd)
  expect word_at(tab, knot * 2.0) == "Word 25 of strand A"
  tab.click("Start over")
  expect word_at(tab, knot) == "Word 25 of strand A"
}

test "the tags show the jam, and show it gone once the rare word has been swapped" {
  set_time_limit(5m)
  tab = open_page()
  twin = World(:rare_word)
  expect twin.tracks.map(lane => lane.tally.total) == [1, 3]
  expect tab.texts(css(".tag > *")) == ["A", "3/min", "7 stuck", "B", "9/min"]
  expect tab.texts(css(".total")) == ["12 chains a minute"]
  tab.click(css(".tag b", text: "A"))
  expect tab.is_visible("AGG means arginine")
  tab.click(css(".synonym b", text: "CGU"))
  tab.set_frame_rate(15)
  tab.click("Pause")
  tab.click("Fast forward")
  wait(20s)
  expect tab.texts(css(".rate")).count(rate => (rate.cut('/').0.to_int() else 0) >= 8) == 2
  expect tab.count(css(".stuck")) == 0
  tab.click("Start over")
  expect tab.is_visible("7 stuck")
}

test "the census counts each word's carriers, and the help explains them" {
  set_time_limit(3m)
  tab = open_page()
  tab.click("Count the carriers")
  [words, loaded, empty, totals] = [1, 3, 4, 5].map(
    column => tab.texts(css("tbody tr:has(> :nth-child(5)) > :nth-child({column})"))
  ) else panic("four columns were read")
  expect [words[11], loaded[11], empty[11]] == ["AGG", "0", "1"]
  expect totals.join(" ") == "36 3 1 ".repeat(6).trim()
  tab.click("Close")
  tab.press("?")
  expect tab.has_text(css("dialog"), "swims to the wheel of its color")
}
