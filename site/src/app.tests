// These open the page with a GPU. The world is the same on every run, so a test makes a twin of it
// to learn where each thing should be, and then looks for it in the picture.
import shading { Vec2, vec2 }
import test_tabs { BrowserTab, css, wait }
import ./edits
import ./motion/tail { Link }
import ./page_tests/helpers {
  bead_shows, card_place, click_at, expect_tags_apart, fitted, look, open_card, open_page, point_at,
  shows, word_at,
}
import ./world { Spot, World }

with test_tabs

fn drag(tab: BrowserTab, from: Vec2, to: Vec2) {
  point_at(tab, from)
  tab.pointer_down()
  point_at(tab, to)
  tab.pointer_up()
}

test "each word is drawn at its knot, in the color of its bead" {
  set_time_limit(3m)
  tab = open_page()
  look(tab)
  knots = World(:rare_word).tracks[1].rope.knots
  for k, hex in [0x45e3cd, 0xffc247, 0xff80b8, 0xa5e35a, 0x5aa7ff] {
    expect shows(tab, knots[k] - vec2(0, 0.29), hex)
  }

  // The knob and the arrow stick out beyond the first word and the last.
  expect shows(tab, knots[1].mix(knots[0], 2), 0xc9d8ee)
  expect shows(tab, knots[28].mix(knots[29], 2.15), 0xc9d8ee)
}

test "each bead's station is drawn in its color" {
  set_time_limit(3m)
  tab = open_page()
  look(tab)
  stations = World(:rare_word).swarm.stations
  for k, hex in [0xffc247, 0xa5e35a, 0x45e3cd, 0x5aa7ff, 0xb98cff, 0xff80b8] {
    expect shows(tab, stations[k].at, hex)
  }
}

test "choosing a lesson shows its hint and its strands" {
  set_time_limit(3m)
  tab = open_page()
  tab.click("Roundabout")
  look(tab)
  expect tab.has_text(css(".hint"), "Nine readers")
  expect shows(tab, World(:roundabout).tracks[2].rope.knots[0] - vec2(0, 0.29), 0xff80b8)
}

test "without a GPU the page says so, and it draws again when the GPU comes back" {
  set_time_limit(3m)
  tab = open_page()
  expect not tab.is_visible("This page needs WebGPU.")
  tab.lose_gpu()
  wait(3s)
  expect tab.is_visible("This page needs WebGPU.")
  wait(5s)
  look(tab)
  expect shows(tab, World(:rare_word).swarm.stations[0].at, 0xffc247)
}

test "a word's card offers its synonyms, and swaps it here or throughout" {
  set_time_limit(3m)
  tab = open_page()
  tab.click("Rivals")
  knots = World(:rivals).tracks[0].rope.knots
  click_at(tab, knots[13])
  expect tab.texts(css(".picker hgroup > *")) == ["UCA means serine", "Word 14 of strand A"]
  expect tab.texts(css(".synonym b")) == ["AGC", "UCC", "UCA"]
  expect tab.texts(css(".synonym span")) == ["36 carriers", "3 carriers", "1 carrier"]
  expect tab.texts(css(".synonym small"))[0] == "36 free"
  tab.click(css(".synonym b", text: "UCC"))
  expect not tab.is_visible(css(".picker"))

  click_at(tab, knots[15])
  tab.click("Swap all 5 on this strand")
  tab.click(css(".synonym b", text: "AGC"))
  click_at(tab, knots[15])
  expect tab.is_visible("AGC means serine")
  tab.click("Next word")
  tab.click("Next word")
  expect tab.texts(css(".picker hgroup > *")) == ["UCC means serine", "Word 18 of strand A"]
  tab.press("escape")
  expect not tab.is_visible(css(".picker"))
}

test "pressing Enter on Next word again and again swaps nothing" {
  set_time_limit(3m)
  tab = open_page()
  open_card(tab, "A")
  tab.focus("Next word")
  for _ in 0..8 { tab.press("enter") }
  expect tab.texts(css(".picker hgroup > *")) == ["CUG means leucine", "Word 30 of strand A"]
}

test "the focus stays on a card's arrow all the way round a strand, in either direction" {
  set_time_limit(5m)
  tab = open_page()
  tab.click("Roundabout")
  open_card(tab, "A")
  for arrow in ["Next word", "Previous word"] {
    tab.focus(arrow)
    for _ in 0..21 {
      tab.press("enter")
      expect tab.is_focused(arrow)
    }

    expect tab.texts(css(".picker p")) == ["Word 1 of strand A"]
  }
}

test "a tap on another word moves the card to it" {
  set_time_limit(3m)
  tab = open_page()
  knots = World(:rare_word).tracks[0].rope.knots
  for word in [2, 27] { click_at(tab, knots[word]) }
  box = tab.bounding_box(css(".picker"))
  expect (box.x + box.width / 2.0).is_near(F64(fitted.to_pixel(knots[27]).x), 2.0)
}

fn card_state(tab: BrowserTab) -> (Text, F64, F64, List<Text>) {
  box = tab.bounding_box(css(".picker"))
  (card_place(tab), box.x, box.y, tab.texts(css(".picker :focus b")))
}

test "a card opens in the same place and with the same focus, whatever card was open before" {
  set_time_limit(20m)
  tab = open_page()
  ways: List<(Text, Size?)> = [("A", 15), ("A", 25), ("A", none), ("B", none)]
  for (strand, word) in ways {
    open_card(tab, strand, word: word)
    alone = card_state(tab)
    expect alone.3.size == 1
    for (earlier_strand, earlier_word) in ways {
      tab.press("escape")
      open_card(tab, earlier_strand, word: earlier_word)
      tab.click("Next word")
      open_card(tab, strand, word: word)
      expect card_state(tab) == alone
    }

    tab.press("escape")
    expect not tab.is_visible(css(".picker"))
  }
}

test "the scissors show where they'll cut, cut there, and say why when they can't" {
  set_time_limit(3m)
  tab = open_page()
  rope = World(:rare_word).tracks[1].rope
  tab.click("Cut")
  click_at(tab, rope.point(1))
  expect tab.has_text(css(".toast"), "too near the end")
  point_at(tab, rope.point(9.3))
  look(tab)
  expect shows(tab, rope.point(9.5) - rope.up(9.5) * 1.3, 0xffffff)
  click_at(tab, rope.point(9.3))
  expect word_at(tab, rope.point(9)) == "Word 10 of strand B"
  expect word_at(tab, rope.point(10)) == "Word 1 of strand C"

  // The beads that the cut took off the chains are still there, about to crumble.
  var twin = World(:rare_word)
  edits.cut(edit twin, Spot { track: 1, word: 10 })
  look(tab)
  expect twin.crumbs.count(crumb => bead_shows(tab, crumb.link)) >= 20
}

test "a right click with the scissors cuts nothing" {
  set_time_limit(3m)
  tab = open_page()
  tab.click("Cut")
  point_at(tab, World(:rare_word).tracks[0].rope.point(9.4))
  tab.right_click(css("canvas"))
  expect tab.texts(css(".tag b")) == ["A", "B"]
}

test "with any tool, a right click leaves the page as it was, and the next tap works" {
  set_time_limit(3m)
  tab = open_page()
  for tool in ["Swap", "Cut", "Loop"] {
    tab.click(tool)
    at = World(:rare_word).tracks[0].rope.point(14.4)
    point_at(tab, at)
    before = tab.screen()
    tab.right_click(css("canvas"))
    expect tab.screen() == before
    tab.click("Swap")
    click_at(tab, at)
    expect tab.is_visible("Word 15 of strand A") and tab.is_visible("Make a loop")
    tab.press("escape")
  }
}

test "the loop tool closes a strand, and a word's card opens it again" {
  set_time_limit(3m)
  tab = open_page()
  knot = World(:rare_word).tracks[0].rope.knots[5]
  tab.press("l")
  click_at(tab, knot)
  tab.press("s")
  click_at(tab, knot)
  tab.click("Open the loop")
  click_at(tab, knot)
  expect tab.is_visible("Make a loop")
}

test "dropping a strand's end on another's start joins them" {
  set_time_limit(3m)
  tab = open_page()
  rope = World(:rare_word).tracks[0].rope
  click_at(tab, rope.point(10))
  tab.click("Cut before it")
  expect word_at(tab, rope.point(12)) == "Word 3 of strand C"
  drag(tab, rope.point(9), rope.point(11))
  expect word_at(tab, rope.point(12)) == "Word 13 of strand A"
}

test "a three-word piece joins the start that it's dropped on, and nothing joins a loop" {
  set_time_limit(3m)
  tab = open_page()
  rope = World(:rare_word).tracks[0].rope
  tab.click("Cut")
  for gap in [11.4, 14.4] { click_at(tab, rope.point(F32(gap))) }
  drag(tab, rope.point(14), rope.point(15))
  expect word_at(tab, rope.point(16)) == "Word 5 of strand C"

  tab.click("Loop")
  click_at(tab, rope.point(20))
  drag(tab, rope.point(11), rope.point(12))
  expect word_at(tab, rope.point(16)) == "Word 5 of strand C"
  expect tab.count(css(".toast")) == 0
}

test "from a strand's tag, the arrow keys drag its end, and only Enter joins it to a start" {
  set_time_limit(3m)
  tab = open_page()
  tab.click("Cut")
  click_at(tab, World(:rare_word).tracks[0].rope.point(9.4))
  tab.set_frame_rate(15)
  tab.click("Pause")
  wait(2s)
  tag = css(".tag", showing: "A")
  for giving_up in ["escape", "tab"] {
    tab.focus(tag)
    for key in ["right", "up", "up", giving_up] { tab.press(key) }
    tab.press_in(tag, "enter")
    expect tab.texts(css(".tag b")) == ["A", "B", "C"] and tab.is_visible(css(".picker"))
    tab.press("escape")
  }

  tab.focus(tag)
  for key in ["right", "up", "up"] { tab.press(key) }
  wait(1s)
  tab.press("enter")
  expect tab.texts(css(".tag b")) == ["A", "B"] and not tab.is_visible(css(".picker"))
  tab.press("enter")
  expect tab.is_visible("Word 22 of strand A")
}

test "each arrow key drags a strand its own way" {
  set_time_limit(3m)
  tab = open_page()
  tab.set_frame_rate(15)
  tab.click("Pause")
  tag = css(".tag", showing: "A")
  for (key, across, down) in [
    ("right", 1.0, 0.0), ("left", -1.0, 0.0), ("down", 0.0, 1.0), ("up", 0.0, -1.0),
  ] {
    before = tab.bounding_box(tag)
    for _ in 0..6 { tab.press_in(tag, key) }
    wait(2s)
    tab.press("escape")
    after = tab.bounding_box(tag)
    expect (after.x - before.x) * across + (after.y - before.y) * down > 10.0
  }
}

test "a pinch zooms in, and a tap still finds the word that's under it" {
  set_time_limit(3m)
  tab = open_page()
  middle = fitted.origin.to_f64()
  for finger, side in [-1.0, 1.0] {
    tab.finger_down(css("canvas"), middle.x + side * 50.0, middle.y, finger: finger + 1)
  }

  for finger, side in [-1.0, 1.0] {
    tab.finger_move(css("canvas"), middle.x + side * 100.0, middle.y, finger: finger + 1)
  }

  for finger in 1..=2 { tab.finger_up(finger: finger) }
  knot = World(:rare_word).tracks[0].rope.knots[24]
  look(tab)
  expect shows(tab, (knot - vec2(0, 0.29)) * 2.0, 0x45e3cd)
  expect word_at(tab, knot * 2.0) == "Word 25 of strand A"
  tab.click("Start over")
  expect word_at(tab, knot) == "Word 25 of strand A"
}

test "the keyboard can zoom in, look around and zoom out again" {
  set_time_limit(3m)
  tab = open_page()
  tag = css(".tag", showing: "A")
  whole = tab.bounding_box(tag)
  tab.press_in(css("canvas"), "+")
  zoomed = tab.bounding_box(tag)
  expect zoomed.x < whole.x - 20.0
  tab.press("left")
  expect tab.bounding_box(tag).x > zoomed.x + 20.0
  tab.press("0")
  expect tab.bounding_box(tag) == whole
}

test "the tags show the jam, and show it gone once the rare word has been swapped" {
  set_time_limit(5m)
  tab = open_page()
  twin = World(:rare_word)
  expect twin.tracks.map(track => track.tally.total) == [1, 3]
  expect tab.texts(css(".tag > *")) == ["A", "3/min", "7 stuck", "B", "9/min"]
  expect tab.texts(css(".total")) == ["12 chains a minute"]
  tab.click(css(".tag b", text: "A"))
  expect tab.is_visible("AGG means arginine")
  tab.click(css(".synonym b", text: "CGU"))
  tab.set_frame_rate(15)
  tab.click("Pause")
  tab.click("Fast forward")
  wait(20s)
  expect tab.texts(css(".rate")).count(rate => (rate.cut('/').0.to_int() else 0) >= 8) == 2
  expect tab.count(css(".stuck")) == 0
  tab.click("Start over")
  expect tab.is_visible("7 stuck")
}

test "a student's swaps, cuts and loops can be got back, whatever cleared them" {
  set_time_limit(20m)
  tab = open_page()
  tab.set_frame_rate(5)
  for (edit_label, expected) in [
    ("CGU", "GGC means glycine"), ("Cut before it", "C"), ("Make a loop", "Open the loop"),
  ] {
    tab.click(css(".tag", showing: "A"))
    tab.click(if edit_label == "CGU" { css(".synonym b", text: "CGU") } else { edit_label })
    for key in ["r", "right", "end"] {
      tab.press_in("One rare word", key)
      tab.click("Undo")
      tab.click(css(".tag", showing: "A"))
      expect tab.is_visible(expected) and tab.has_text(css(".hint"), "A and B spell")
      tab.press("escape")
    }

    tab.click("Start over")
    wait(15s)
  }

  // There's nothing to get back from a lesson that's as it was given.
  tab.click("Rivals")
  expect tab.count(css(".toast")) == 0
}

test "the census counts each word's carriers, and the help explains them" {
  set_time_limit(3m)
  tab = open_page()
  tab.click("Count the carriers")
  [words, loaded, empty, totals] = [1, 3, 4, 5].map(
    column => tab.texts(css("tbody tr:has(> :nth-child(5)) > :nth-child({column})"))
  ) else panic("four columns were read")
  expect [words[11], loaded[11], empty[11]] == ["AGG", "0", "1"]
  expect totals.join(" ") == "36 3 1 ".repeat(6).trim()
  tab.click("Close")
  tab.press("?")
  expect tab.has_text(css("dialog"), "swims to the wheel of its color")
}

test "readers are drawn on their words, red in the jam and blue in free traffic" {
  set_time_limit(3m)
  tab = open_page()
  look(tab)
  twin = World(:rare_word)
  for (index, place, hex) in [(0, 1, 0xb03c30), (0, 4, 0xb03c30), (1, 2, 0x354b9c)] {
    track = twin.tracks[index]
    along = F32(track.strand.readers[place].at)
    expect shows(tab, track.rope.point(along) + track.rope.up(along), hex)
  }
}

test "growing chains and finished curls show their beads in order" {
  set_time_limit(3m)
  tab = open_page()
  look(tab)
  twin = World(:rare_word)
  growing = twin.ribosomes[twin.tracks[1].strand.readers[1].id].tail.links
  expect growing[..12].all(link => bead_shows(tab, link))
  expect twin.curls.any(curl => curl.links().all(link => bead_shows(tab, link)))
}

test "a carrier is drawn with a bead only when it has one" {
  set_time_limit(3m)
  tab = open_page()
  look(tab)
  swarm = World(:rare_word).swarm
  var loaded = List<Bool>(), empty = List<Bool>(), called = List<Bool>()
  for id, swimmer in swarm.swimmers {
    at = swimmer.at + swimmer.up * (0.56 + swimmer.forward * 0.29)
    is_seen = bead_shows(tab, Link { bead: swarm.fleet.carriers[id].kind.bead, at })
    match swimmer.errand {
      :roaming(_) => loaded.push(is_seen)
      :delivering(_) => called.push(is_seen)
      :returning => empty.push(is_seen)
      :reloading(_) => continue
    }
  }

  // Some are hidden behind other things, which may happen to be of the same color.
  expect loaded.count(seen => seen) * 3 > loaded.size * 2
  expect called.count(seen => seen) * 3 > called.size * 2
  expect empty.count(seen => seen) * 8 < empty.size
}

test "a rare word is a star with letters on it, and a dotted line leads to its carrier" {
  set_time_limit(3m)
  tab = open_page()
  look(tab)
  twin = World(:rare_word)
  id = twin.swarm.fleet.carriers.find_where(carrier => carrier.kind == :agg)
    else panic("AGG has one")
  (rope, lone) = (twin.tracks[0].rope, twin.swarm.swimmers[id])
  expect shows(tab, rope.knots[21] + rope.up(21) * 0.48, 0x5aa7ff)
  expect not shows(tab, rope.knots[28] + rope.up(28) * 0.48, 0x5aa7ff)
  expect line(rope.knots[21] - vec2(0.4, 0), rope.knots[21] + vec2(0.4, 0))
    .any(at => shows(tab, at, 0x203858))
  expect line(rope.knots[21], lone.at).count(at => shows(tab, at, 0x4d90dc)) >= 8
}

fn line(from: Vec2, to: Vec2) -> List<Vec2> {
  List.filled_by(60, k => from.mix(to, 0.2 + F32(k) / 100))
}

test "the cell's fluid fills its membrane, and the pointer puts a ring on a word" {
  set_time_limit(3m)
  tab = open_page()
  knot = World(:rare_word).tracks[0].rope.knots[27]
  point_at(tab, knot)
  look(tab)
  expect shows(tab, knot + vec2(0, 0.85), 0xffffff)
  expect line(vec2(-24, 0), vec2(-22, 0)).any(at => shows(tab, at, 0x408090))
  expect shows(tab, vec2(-21, 1), 0x103858) and not shows(tab, vec2(-23, 13), 0x103858)
}

test "on a phone the cell stands on its end, and the controls fit" {
  set_time_limit(3m)
  tab = open_page()
  tab.resize(390, 800)
  tab.click("Start over")
  [first, second] = tab.bounding_boxes(css(".tag")) else panic("there are two strands")
  expect first.x > second.x + 80.0 and (first.y - second.y).abs() < 40.0
  for label in ["Rush hour", "Loop", "Explain"] {
    box = tab.bounding_box(label)
    expect box.x + box.width <= 390.0 and box.y + box.height <= 800.0
  }
}

test "no tag covers another, even on short pieces that are still end to end" {
  set_time_limit(3m)
  tab = open_page()
  rope = World(:rare_word).tracks[0].rope
  tab.click("Cut")
  for piece in 1..=6 { click_at(tab, rope.point(F32(piece * 3) - 0.6)) }
  for (width, height) in [(800, 560), (1600, 1000), (720, 360), (390, 800)] {
    tab.resize(width, height)
    wait(50ms)
    expect_tags_apart(tab, 8)
  }
}

test "a minute after a loop is made beside a cut strand, the four tags are apart" {
  set_time_limit(5m)
  tab = open_page()
  tab.click("Rush hour")
  click_at(tab, World(:rush_hour).tracks[1].rope.knots[9])
  tab.click("Cut before it")
  tab.set_frame_rate(15)
  tab.click("Pause")
  wait(3s)
  tab.click("Pause")
  tab.click(css(".tag b", text: "A"))
  tab.click("Make a loop")
  tab.click("Pause")
  tab.click("Fast forward")
  wait(15s)
  expect_tags_apart(tab, 4)

  // A's tag is inside its ring, and so needs no line.
  expect tab.count(css(".stems line")) == 3
}

test "a line joins each tag to its own strand" {
  set_time_limit(3m)
  tab = open_page()
  (tags, stems) = (tab.bounding_boxes(css(".tag")), tab.bounding_boxes(css(".stems line")))
  for index, track in World(:rare_word).tracks {
    (tag, stem) = (tags[index], stems[index])
    word_edge = fitted.to_pixel(track.rope.point(2.5) + vec2(0, 0.45)).to_f64()
    expect stem.x.is_near(word_edge.x, 12.0) and stem.y.is_near(word_edge.y, 2.0)
    expect (stem.y + stem.height).is_near(tag.y, 2.0) and tag.x < stem.x < tag.x + tag.width
  }
}

test "no run of clicks and keys makes the page panic" {
  set_time_limit(20m)
  tab = open_page()
  tab.run_random_steps(60)
  expect tab.is_visible(css("canvas"))
}
