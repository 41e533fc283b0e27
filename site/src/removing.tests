// A press on the form's Remove, single or double, removes one strand.
import test_tabs { wait }
import ./aiming { Pointer, middle, open_window, press, press_twice }
import ./teaching { read_form }

with test_tabs

test "a double click on Remove takes one strand, and a click a second later takes another" {
  set_time_limit(10m)
  pointer = each(Pointer.all)
  tab = open_window(1920, 950, pointer, has_gpu: false)
  tab.click("Rush hour")
  tab.click("Make a lesson")
  press_twice(tab, pointer, middle(tab.bounding_box("Remove A")))
  expect read_form(tab).strands.map(one => one.letters[..11]) == ["GGC AGC GGG", "CCG AUC CCG"]
  wait(1s)
  press(tab, pointer, middle(tab.bounding_box("Remove A")))
  expect read_form(tab).strands.map(one => one.letters[..11]) == ["CCG AUC CCG"]
}
