// A press on the form's Remove, single or double, removes one strand.
import random
import test_tabs { wait }
import ./page_tests/helpers {
  Pointer, address_of, draw_size, middle, open_page, press, press_twice, read_form,
}
import ./track

with test_tabs

test "a double click on Remove takes one strand, and a click a second later takes another" {
  set_time_limit(10m)
  pointer = each(Pointer.all)
  tab = open_page(size: (1920, 950), pointer: pointer, has_gpu: false)
  tab.click("Rush hour")
  tab.click("Make a lesson")
  press_twice(tab, pointer, middle(tab.bounding_box("Remove A")))
  expect read_form(tab).strands.map(one => one.letters[..11]) == ["GGC AGC GGG", "CCG AUC CCG"]
  wait(1s)
  press(tab, pointer, middle(tab.bounding_box("Remove A")))
  expect read_form(tab).strands.map(one => one.letters[..11]) == ["CCG AUC CCG"]
}

test "in any window, a double press on any strand's Remove leaves the rest of the form as it was" {
  set_time_limit(20m)
  (pointer, seed) = (each(Pointer.all), each(0..3))
  var rng = random.stream(seed, Int(pointer))
  tab = open_page(size: draw_size(edit rng), pointer: pointer, has_gpu: false)

  // They're short enough to take the same room, so the next one's button takes a removed one's
  // place.
  tab.visit(address_of("3 4 5 3 4 5 3 4"))
  tab.press_in("Make a lesson", "enter")
  var expected = read_form(tab)
  for _ in 0..4 {
    index = rng.below(expected.strands.size)
    button = "Remove {track.name_for(index)}"
    tab.focus(button)
    wait(1s)
    press_twice(tab, pointer, middle(tab.bounding_box(button)))
    _ = expected.strands.remove(index)
    expect read_form(tab) == expected
  }
}
