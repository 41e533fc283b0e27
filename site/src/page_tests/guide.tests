// The help explains the cell, and the count of carriers has every column in sight.
import test_tabs { css, wait }
import ./helpers { Pointer, open_page }

with test_tabs

test "the census counts each word's carriers, and the help explains them" {
  set_time_limit(3m)
  tab = open_page()
  tab.click("Count the carriers")
  [words, loaded, empty, totals] = [1, 3, 4, 5].map(
    column => tab.texts(css("tbody tr:has(> :nth-child(5)) > :nth-child({column})"))
  ) else panic("four columns were read")
  expect [words[11], loaded[11], empty[11]] == ["AGG", "0", "1"]
  expect totals.join(" ") == "36 3 1 ".repeat(6).trim()
  tab.click("Close")
  tab.press("?")
  expect tab.has_text(css("dialog"), "swims to the wheel of its color")
}

test "the help explains mutating" {
  set_time_limit(3m)
  tab = open_page(has_gpu: false, is_paused: false)
  tab.click("Explain")
  expect tab.has_text(css("dialog"), "Mutate changes that one word to another color")
}

test "on a phone, the count shows each row as far as In all" {
  set_time_limit(10m)
  (width, height) = each((390, 760), (320, 568))
  tab = open_page(size: (width, height), pointer: :finger, has_gpu: false)
  tab.tap("Count the carriers")
  expect tab.texts(css("th")) == ["Word", "Bead", "Loaded", "Empty", "In all"]
  expect tab.texts(css("tr", showing: "CUG")) == ["CUG leucine 15 21 36"]
  expect tab.texts(css("tr", showing: "AGG")) == ["AGG arginine 0 1 1"]
  expect tab.bounding_boxes(css("th, td")).all(box => 0.0 <= box.x <= F64(width) - box.width)
}

test "in any window at least 320 wide, nothing in the count is cut off or needs scrolling sideways" {
  set_time_limit(10m)
  tab = open_page(size: (320, 568), pointer: each(Pointer.all), has_gpu: false)
  tab.click("Count the carriers")
  for width in List.filled_by(30, k => 320 + k * 10) + [701, 844, 1280, 1920] {
    // A short window adds a scroll bar, and a sorted column has another mark in its heading.
    tab.resize(width, if width % 20 == 0 { 400 } else { 1000 })
    if width % 30 == 0 { tab.click(["Word", "Bead", "In all"][width / 30 % 3]) }
    wait(100ms)
    expect not tab.overflows_horizontally(css("dialog, .data-table, td, th span"))
    headings = tab.bounding_boxes(css("th"))
    expect headings.size == 5 and headings.all(box => 0.0 <= box.x <= F64(width) - box.width)
  }
}
