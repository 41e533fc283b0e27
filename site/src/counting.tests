// The count of carriers has every column in sight, however narrow the window is.
import test_tabs { css }
import ./aiming { open_window }

with test_tabs

test "on a phone, the count shows each row as far as In all" {
  set_time_limit(10m)
  (width, height) = each((390, 760), (320, 568))
  tab = open_window(width, height, :finger, has_gpu: false)
  tab.tap("Count the carriers")
  expect tab.texts(css("th")) == ["Word", "Bead", "Loaded", "Empty", "In all"]
  expect tab.texts(css("tr", showing: "CUG")) == ["CUG leucine 15 21 36"]
  expect tab.texts(css("tr", showing: "AGG")) == ["AGG arginine 0 1 1"]
  expect tab.bounding_boxes(css("th, td")).all(box => 0.0 <= box.x <= F64(width) - box.width)
}
