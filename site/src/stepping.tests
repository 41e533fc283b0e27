// A card's arrows and Mutate are pressed again and again, without the pointer moving.
import random
import test_tabs { css, wait }
import ./page_tests/helpers {
  Pointer, card_place, draw_size, expect_unedited, middle, open_page, press, uncovered_words,
}

with test_tabs

test "pressing an arrow in one place goes all the way round a strand, and edits nothing" {
  set_time_limit(20m)
  (width, height, pointer) =
    each((1280, 720, Pointer.mouse), (390, 760, Pointer.finger), (844, 390, Pointer.finger))
  tab = open_page(size: (width, height), pointer: pointer)
  tab.press_in("One rare word", "end")
  press(tab, pointer, middle(tab.bounding_box(css(".tag", showing: "C"))))
  expect card_place(tab) == "Word 14 of strand C"
  wait(1s)
  (next, previous) =
    (middle(tab.bounding_box("Next word")), middle(tab.bounding_box("Previous word")))
  for (pixel, times, word, heading) in [
    (next, 3, 17, "CCG means proline"),
    (next, 21, 14, "CCC means proline"),
    (previous, 4, 10, "AUU means isoleucine"),
    (previous, 20, 14, "CCC means proline"),
  ] {
    for _ in 0..times { press(tab, pointer, pixel) }
    expect tab.texts(css(".picker hgroup > *")) == [heading, "Word {word} of strand C"]
  }

  expect_unedited(tab)
}

test "pressing Mutate again in the same place brings the synonyms back" {
  set_time_limit(10m)
  tab = open_page(size: (1280, 720))
  tab.click(css(".tag", showing: "A"))
  pixel = middle(tab.bounding_box("Mutate"))
  press(tab, :mouse, pixel)
  expect tab.count(css(".mutation")) == 15
  wait(700ms)
  press(tab, :mouse, pixel)
  expect tab.texts(css(".picker b")) == ["CGU", "CGG", "AGG"]
  expect tab.texts(css(".picker hgroup > *")) == ["AGG means arginine", "Word 22 of strand A"]
  expect_unedited(tab)
}

test "in any window, a card's own buttons hold still, whatever it shows, and edit nothing" {
  set_time_limit(20m)
  (pointer, seed) = (each(Pointer.all), each(0..4))
  var rng = random.stream(seed, Int(pointer))

  // The first is too short for a whole card. In any short one, a notice of no GPU would cover A.
  (width, height) = if seed == 0 { (667, 240) } else { draw_size(edit rng) }
  tab = open_page(size: (width, height), pointer: pointer, has_gpu: height < 400)
  (pixel, place) = rng.choice(uncovered_words(tab).filter(((_, said)) => said.ends_with("A")))
    else panic("some words are in sight")
  press(tab, pointer, pixel)
  wait(1s)
  buttons = css(".picker :is(header, footer) button")
  boxes = tab.bounding_boxes(buttons)
  expect boxes.all(box => 0.0 <= box.y <= F64(height) - box.height)

  // That's a press on Previous word, Next word or Mutate, and enough of them to go right round.
  var presses = List.filled(3, 0) + List.filled(33, 1) + List.filled(6, 2)
  rng.shuffle(edit presses)
  var word = (place.split(' ').list()[1].to_int() else panic("it has a number")) - 1
  var is_mutating = false
  for button in presses {
    press(tab, pointer, middle(boxes[button]))
    if button == 2 { is_mutating = not is_mutating } else { word += button * 2 - 1 }
    expect card_place(tab) == "Word {word.floor_mod(30) + 1} of strand A"
    expect tab.count(css(".picker b")) == (if is_mutating { 15 } else { 3 })
    expect tab.bounding_boxes(buttons) == boxes
  }

  expect_unedited(tab)
}
