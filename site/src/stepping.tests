// A card's arrows and Mutate are pressed again and again, without the pointer moving.
import test_tabs { css, wait }
import ./aiming { Pointer, card_place, expect_unedited, middle, open_window, press }

with test_tabs

test "pressing an arrow in one place goes all the way round a strand, and edits nothing" {
  set_time_limit(20m)
  (width, height, pointer) =
    each((1280, 720, Pointer.mouse), (390, 760, Pointer.finger), (844, 390, Pointer.finger))
  tab = open_window(width, height, pointer)
  tab.press_in("One rare word", "end")
  press(tab, pointer, middle(tab.bounding_box(css(".tag", showing: "C"))))
  expect card_place(tab) == "Word 14 of strand C"
  wait(1s)
  (next, previous) =
    (middle(tab.bounding_box("Next word")), middle(tab.bounding_box("Previous word")))
  for (pixel, times, word, heading) in [
    (next, 3, 17, "CCG means proline"),
    (next, 21, 14, "CCC means proline"),
    (previous, 4, 10, "AUU means isoleucine"),
    (previous, 20, 14, "CCC means proline"),
  ] {
    for _ in 0..times { press(tab, pointer, pixel) }
    expect tab.texts(css(".picker hgroup > *")) == [heading, "Word {word} of strand C"]
  }

  expect_unedited(tab)
}

test "pressing Mutate again in the same place brings the synonyms back" {
  set_time_limit(10m)
  tab = open_window(1280, 720, :mouse)
  tab.click(css(".tag", showing: "A"))
  pixel = middle(tab.bounding_box("Mutate"))
  press(tab, :mouse, pixel)
  expect tab.count(css(".mutation")) == 15
  wait(700ms)
  press(tab, :mouse, pixel)
  expect tab.texts(css(".picker b")) == ["CGU", "CGG", "AGG"]
  expect tab.texts(css(".picker hgroup > *")) == ["AGG means arginine", "Word 22 of strand A"]
  expect_unedited(tab)
}
