// A tap or a click, single or double, changes only what it was aimed at.
import shading { Vec2, vec2 }
import test_tabs { BoundingBox, BrowserTab, css, open_blank_tab, wait }
import ./motion/cell { Cell }
import ./mutating { messages }
import ./page/lens { Bars, Lens }
import ./world { World }

with test_tabs

pub type Pointer = mouse | finger

// The page, paused. It's much quicker without a GPU, but then has no tags.
pub fn open_window(width: Int, height: Int, pointer: Pointer, has_gpu: Bool = true) -> BrowserTab {
  tab = open_blank_tab()
  if has_gpu {
    tab.add_gpu()
    tab.set_gpu_drawing(false)
    tab.set_frame_rate(5)
  }

  if pointer == :finger { tab.add_touch_screen() }
  tab.set_reduced_motion(true)
  tab.resize(width, height)
  tab.visit("/")
  wait(500ms)
  tab
}

// Presses whatever is at a pixel of the window.
pub fn press(tab: BrowserTab, pointer: Pointer, pixel: Vec2) {
  (x, y) = (F64(pixel.x), F64(pixel.y))
  if pointer == :finger {
    tab.finger_down(css("html"), x, y)
    tab.finger_up()
  } else {
    tab.point_at(css("html"), x, y)
    tab.pointer_down()
    tab.pointer_up()
  }
}

pub fn press_twice(tab: BrowserTab, pointer: Pointer, pixel: Vec2) {
  if pointer == :finger {
    press(tab, pointer, pixel)
    wait(100ms)
    press(tab, pointer, pixel)
  } else {
    // Two plain clicks wouldn't be numbered 1 and 2, as a real mouse's are.
    tab.point_at(css("html"), F64(pixel.x), F64(pixel.y))
    tab.double_click(css("html"))
  }
}

pub fn middle(box: BoundingBox) -> Vec2 {
  vec2(F32(box.x + box.width / 2.0), F32(box.y + box.height / 2.0))
}

// Where the words of each strand of "One rare word" are in the window.
pub fn word_pixels(tab: BrowserTab) -> List<List<Vec2>> {
  [window, top, bottom] = ["canvas", ".top-bar", ".bottom-bar"].map(
    part => tab.bounding_box(css(part))
  ) else panic("three parts were measured")
  home = Cell { is_upright: window.height > window.width }
  fitted = Lens.fit(middle(window) * 2.0, home)
    .clear_of(Bars { top: F32(top.height), bottom: F32(bottom.height) }, home)
  World(:rare_word, home).tracks.map(lane => lane.rope.knots.map(knot => fitted.to_pixel(knot)))
}

pub fn card_place(tab: BrowserTab) -> Text { tab.texts(css(".picker p")).join("") }

// Starting over offers Undo if there has been any edit.
pub fn expect_unedited(tab: BrowserTab) {
  tab.press("r")
  expect tab.count(css(".toast")) == 0
}

test "on a phone held sideways, a tap on a word opens its card, and a tap in that swaps it" {
  set_time_limit(10m)
  tab = open_window(844, 390, :finger)
  given = messages(tab)
  press(tab, :finger, vec2(340, 272))
  wait(1s)
  expect card_place(tab) == "Word 8 of strand B"
  expect messages(tab) == given and given.map(letters => letters.size) == [119, 119]
  expect_unedited(tab)

  press(tab, :finger, vec2(340, 272))
  wait(1s)
  tab.tap(css(".synonym b", text: "CUC"))
  expect messages(tab) == [given[0], given[1].replace("CUG", "CUC")]
}

test "on a phone held sideways, a tap on the star doesn't swap it" {
  set_time_limit(10m)
  (width, height, pixel) = each((844, 340, vec2(480, 165)), (667, 375, vec2(400, 190)))
  tab = open_window(width, height, :finger)
  press(tab, :finger, pixel)
  wait(1s)
  expect card_place(tab) == "Word 22 of strand A"
  expect_unedited(tab)
}

test "on a small upright phone, a tap on each word that no tag covers opens that word's card" {
  set_time_limit(20m)
  (width, height) = each((360, 560), (320, 568))
  tab = open_window(width, height, :finger)
  tags = tab.bounding_boxes(css(".tag"))
  var opened = 0
  for word, pixel in word_pixels(tab)[1] {
    point = BoundingBox { x: F64(pixel.x), y: F64(pixel.y), width: 1.0, height: 1.0 }
    if tags.any(tag => tag.overlaps(point)) { continue }
    press(tab, :finger, pixel)
    expect card_place(tab) == "Word {word + 1} of strand B"
    tab.press("escape")
    opened += 1
  }

  expect opened >= 25
  expect_unedited(tab)
}

test "a double click in a word's card doesn't cut the strand behind it" {
  set_time_limit(10m)
  tab = open_window(1280, 720, :mouse)
  tab.click("Cut")
  tab.click(css(".tag", showing: "A"))
  tab.double_click("Cut before it")
  expect messages(tab).map(letters => letters.split(' ').list().size) == [21, 30, 9]
}
