// The window shows the whole cell, or the part that has been zoomed in on.
import shading { vec2 }
import test_tabs { css }
import ../world { World }
import ./helpers { fitted, look, open_page, shows, word_at }

with test_tabs

test "a pinch zooms in, and a tap still finds the word that's under it" {
  set_time_limit(3m)
  tab = open_page()
  middle = fitted.origin.to_f64()
  for finger, side in [-1.0, 1.0] {
    tab.finger_down(css("canvas"), middle.x + side * 50.0, middle.y, finger: finger + 1)
  }

  for finger, side in [-1.0, 1.0] {
    tab.finger_move(css("canvas"), middle.x + side * 100.0, middle.y, finger: finger + 1)
  }

  for finger in 1..=2 { tab.finger_up(finger: finger) }
  knot = World(:rare_word).tracks[0].rope.knots[24]
  look(tab)
  expect shows(tab, (knot - vec2(0, 0.29)) * 2.0, 0x45e3cd)
  expect word_at(tab, knot * 2.0) == "Word 25 of strand A"
  tab.click("Start over")
  expect word_at(tab, knot) == "Word 25 of strand A"
}

test "the keyboard can zoom in, look around and zoom out again" {
  set_time_limit(3m)
  tab = open_page()
  tag = css(".tag", showing: "A")
  whole = tab.bounding_box(tag)
  tab.press_in(css("canvas"), "+")
  zoomed = tab.bounding_box(tag)
  expect zoomed.x < whole.x - 20.0
  tab.press("left")
  expect tab.bounding_box(tag).x > zoomed.x + 20.0
  tab.press("0")
  expect tab.bounding_box(tag) == whole
}

test "on a phone the cell stands on its end, and the controls fit" {
  set_time_limit(3m)
  tab = open_page()
  tab.resize(390, 800)
  tab.click("Start over")
  [first, second] = tab.bounding_boxes(css(".tag")) else panic("there are two strands")
  expect first.x > second.x + 80.0 and (first.y - second.y).abs() < 40.0
  for label in ["Rush hour", "Loop", "Explain"] {
    box = tab.bounding_box(label)
    expect box.x + box.width <= 390.0 and box.y + box.height <= 800.0
  }
}
