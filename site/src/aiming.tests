// A tap or a click, single or double, changes only what it was aimed at.
import random { Rng }
import shading { Vec2, vec2 }
import test_tabs { BoundingBox, BrowserTab, css, open_blank_tab, wait }
import ./motion/cell { Cell }
import ./mutating { messages }
import ./page/lens { Bars, Lens }
import ./track
import ./world { World }

with test_tabs

pub type Pointer = mouse | finger

// The page, paused. It's much quicker without a GPU, but then has no tags.
pub fn open_window(width: Int, height: Int, pointer: Pointer, has_gpu: Bool = true) -> BrowserTab {
  tab = open_blank_tab()
  if has_gpu {
    tab.add_gpu()
    tab.set_gpu_drawing(false)
    tab.set_frame_rate(5)
  }

  if pointer == :finger { tab.add_touch_screen() }
  tab.set_reduced_motion(true)
  tab.resize(width, height)
  tab.visit("/")
  wait(500ms)
  tab
}

// A step names an element and a point in it, and can't name one that's behind a dialog.
fn locate(tab: BrowserTab, pixel: Vec2) -> (Text, F64, F64) {
  if tab.count(css("dialog")) == 0 { return (css("html"), F64(pixel.x), F64(pixel.y)) }
  box = tab.bounding_box(css("dialog"))
  (css("dialog"), F64(pixel.x) - box.x, F64(pixel.y) - box.y)
}

// Presses whatever is at a pixel of the window.
pub fn press(tab: BrowserTab, pointer: Pointer, pixel: Vec2) {
  (within, x, y) = locate(tab, pixel)
  if pointer == :finger {
    tab.finger_down(within, x, y)
    tab.finger_up()
  } else {
    tab.point_at(within, x, y)
    tab.pointer_down()
    tab.pointer_up()
  }
}

pub fn press_twice(tab: BrowserTab, pointer: Pointer, pixel: Vec2) {
  if pointer == :finger {
    press(tab, pointer, pixel)
    wait(100ms)
    press(tab, pointer, pixel)
  } else {
    // Two plain clicks wouldn't be numbered 1 and 2, as a real mouse's are.
    (within, x, y) = locate(tab, pixel)
    tab.point_at(within, x, y)
    tab.double_click(within)
  }
}

pub fn middle(box: BoundingBox) -> Vec2 {
  vec2(F32(box.x + box.width / 2.0), F32(box.y + box.height / 2.0))
}

// Where the words of each strand of "One rare word" are in the window.
fn word_pixels(tab: BrowserTab) -> List<List<Vec2>> {
  [window, top, bottom] = ["canvas", ".top-bar", ".bottom-bar"].map(
    part => tab.bounding_box(css(part))
  ) else panic("three parts were measured")
  home = Cell { is_upright: window.height > window.width }
  fitted = Lens.fit(middle(window) * 2.0, home)
    .clear_of(Bars { top: F32(top.height), bottom: F32(bottom.height) }, home)
  World(:rare_word, home).tracks.map(lane => lane.rope.knots.map(knot => fitted.to_pixel(knot)))
}

// The words that nothing lies over, each with its pixel and what its card should say.
pub fn uncovered_words(tab: BrowserTab) -> List<(Vec2, Text)> {
  covers = tab.bounding_boxes(css(".tag, .no-gpu"))
  var found = List<(Vec2, Text)>()
  for strand, pixels in word_pixels(tab) {
    for word, pixel in pixels {
      point = BoundingBox { x: F64(pixel.x) - 1.0, y: F64(pixel.y) - 1.0, width: 2.0, height: 2.0 }
      if covers.any(cover => cover.overlaps(point)) { continue }
      found.push((pixel, "Word {word + 1} of strand {track.name_for(strand)}"))
    }
  }

  found
}

pub fn card_place(tab: BrowserTab) -> Text { tab.texts(css(".picker p")).join("") }

// Starting over offers Undo if there has been any edit.
pub fn expect_unedited(tab: BrowserTab) {
  tab.press("r")
  expect tab.count(css(".toast")) == 0
}

test "on a phone held sideways, a tap on a word opens its card, and a tap in that swaps it" {
  set_time_limit(10m)
  tab = open_window(844, 390, :finger)
  given = messages(tab)
  press(tab, :finger, vec2(340, 272))
  wait(1s)
  expect card_place(tab) == "Word 8 of strand B"
  tab.press("escape")
  expect messages(tab) == given and given.map(letters => letters.size) == [119, 119]
  expect_unedited(tab)

  press(tab, :finger, vec2(340, 272))
  wait(1s)
  tab.tap(css(".synonym b", text: "CUC"))
  expect messages(tab) == [given[0], given[1].replace("CUG", "CUC")]
}

test "on a phone held sideways, a tap on the star doesn't swap it" {
  set_time_limit(10m)
  (width, height, pixel) = each((844, 340, vec2(480, 165)), (667, 375, vec2(400, 190)))
  tab = open_window(width, height, :finger)
  press(tab, :finger, pixel)
  wait(1s)
  expect card_place(tab) == "Word 22 of strand A"
  expect_unedited(tab)
}

test "on a small upright phone, a tap on each word that no tag covers opens that word's card" {
  set_time_limit(20m)
  (width, height) = each((360, 560), (320, 568))
  tab = open_window(width, height, :finger)
  words = uncovered_words(tab).filter(((_, place)) => place.ends_with("B"))
  expect words.size >= 25
  for (pixel, place) in words {
    press(tab, :finger, pixel)
    expect card_place(tab) == place
    tab.press("escape")
  }

  expect_unedited(tab)
}

test "a double click in a word's card doesn't cut the strand behind it" {
  set_time_limit(10m)
  tab = open_window(1280, 720, :mouse)
  tab.click("Cut")
  tab.click(css(".tag", showing: "A"))
  tab.double_click("Cut before it")
  expect messages(tab).map(letters => letters.split(' ').list().size) == [21, 30, 9]
}

// Most are about a phone's size, where a card has to lie over the strands. These tests draw their
// own cases, since one with parameters gets very few runs in Chromium.
pub fn draw_size(edit rng: Rng) -> (Int, Int) {
  (short, long) = (rng.between(320, 430), rng.between(440, 940))
  match rng.below(5) {
    0 | 1 => (short, long)
    2 | 3 => (long, short - 40)
    else => (long * 2, short * 2)
  }
}

test "in any window, a single or double press on a word opens its card, and edits nothing" {
  set_time_limit(20m)
  (pointer, seed) = (each(Pointer.all), each(0..6))
  var rng = random.stream(seed, Int(pointer))
  (width, height) = draw_size(edit rng)
  tab = open_window(width, height, pointer, has_gpu: false)
  for (pixel, place) in rng.sample(uncovered_words(tab), 6) {
    if rng.chance(0.5) { press_twice(tab, pointer, pixel) } else { press(tab, pointer, pixel) }
    wait(1s)
    expect card_place(tab) == place and tab.count(css(".synonym")) == 3
    expect tab.count(css(".picker input:not(:checked)")) == 0
    tab.press_in("Mutate", "escape")
  }

  expect_unedited(tab)
}

// Each of these goes away when it's pressed, and uncovers whatever is behind it.
type Vanishing = synonym | mutation | cut | make_loop | dismiss | cancel | start | close_help

// Returns the button's target.
fn bring_up(tab: BrowserTab, button: Vanishing, word: Vec2) -> Text {
  last_mutation = css(".mutations > :last-child > :last-child")
  match button {
    :cancel | :start => tab.press_in("Make a lesson", "enter")
    :close_help => tab.press("?")
    else => press(tab, :mouse, word)
  }

  if button is :mutation | :dismiss { tab.press_in("Mutate", "enter") }
  if button == :dismiss { tab.press_in(last_mutation, "enter") }
  match button {
    :synonym => css(".synonym", showing: "3 carriers")
    :mutation => last_mutation
    :cut => "Cut before it"
    :make_loop => "Make a loop"
    :dismiss => "Dismiss"
    :cancel => "Cancel"
    :start => "Start"
    :close_help => "Close"
  }
}

// `aim` sets up a fresh page, and returns the pixel to press.
fn expect_twice_as_once(tab: BrowserTab, pointer: Pointer, aim: fn() -> Vec2) {
  [once, twice] = [false, true].map(is_double => {
    tab.visit("/?double={is_double}")
    pixel = aim()
    wait(1s)
    if is_double { press_twice(tab, pointer, pixel) } else { press(tab, pointer, pixel) }

    // The form adds the strands' words to what's showing. The first line is the address.
    tab.press_in("Make a lesson", "enter")
    tab.screen().lines()[1..].join("\n")
  }) else panic("there were two tries")

  expect twice == once
}

test "in any window, a double press on a button that goes away does what a single one does" {
  set_time_limit(20m)
  (button, pointer) = (each(Vanishing.all), each(Pointer.all))
  var rng = random.stream(Int(button), Int(pointer))
  (width, height) = draw_size(edit rng)
  tab = open_window(width, height, pointer, has_gpu: false)
  (word, _) = rng.choice(uncovered_words(tab)) else panic("some words are in sight")
  expect_twice_as_once(tab, pointer, () => {
    target = bring_up(tab, button, word)
    tab.focus(target)
    middle(tab.bounding_box(target))
  })
}

test "a double click with the scissors opens a loop that's still closing, and cuts no more" {
  set_time_limit(10m)
  tab = open_window(1280, 720, :mouse, has_gpu: false)
  pixel = word_pixels(tab)[1][9]
  tab.click("Loop")
  press(tab, :mouse, pixel)
  tab.click("Cut")
  press_twice(tab, :mouse, pixel)
  expect messages(tab).map(letters => letters.size) == [119, 119]
}

test "with Cut or Loop, a double press on a strand or a loop does what a single one does" {
  set_time_limit(20m)
  (tool, is_loop, pointer) = (each("Cut", "Loop"), each(false, true), each(Pointer.all))
  var rng = random.stream(tool.size * 2 + Int(is_loop), Int(pointer))
  (width, height) = draw_size(edit rng)
  tab = open_window(width, height, pointer, has_gpu: false)
  (word, _) = rng.choice(uncovered_words(tab)) else panic("some words are in sight")
  expect_twice_as_once(tab, pointer, () => {
    if is_loop {
      tab.click("Loop")
      press(tab, pointer, word)
    }

    tab.click(tool)
    word
  })
}
