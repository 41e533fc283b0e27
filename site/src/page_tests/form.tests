// A teacher writes a lesson in the page's form.
import random
import test_tabs { css, wait }
import ../draft { strand_of }
import ../lessons
import ../track
import ./helpers {
  Pointer, address_of, census, draw_size, expect_tags_apart, middle, open_page, press, press_twice,
  read_form, replace_text, swap_rarest,
}

with test_tabs

test "the form is filled in from the cell, and neither typing nor Cancel touches that" {
  set_time_limit(10m)
  tab = open_page()
  swap_rarest(tab, "B", "GGG")
  tab.click("Cut")
  before = tab.screen()
  tab.click("Make a lesson")
  form = read_form(tab)
  expect form.title == "One rare word" and form.hint == lessons.hint(:rare_word)
  expect form.readers == "19" and form.carriers.join(" ") == "36 3 1 ".repeat(6).trim()
  expect form.strands.map(one => (one.letters.size, one.letters[84..87], one.is_loop))
    == [(119, "AGG", false), (119, "CGU", false)]
  expect form.strands[1].letters.starts_with("GGG CUG")

  tab.type("Hint", "rlc?")
  tab.type("Carriers for AGG", "20")

  // The page's keys stay off on a button too, and after the one with the focus has been removed.
  for (button, keys) in [("Remove B", "rl?"), ("A is a loop", "rsn")] {
    tab.click(button)
    for key in keys.chars { tab.press("{key}") }
  }

  tab.click(css("dialog h2"))
  tab.press("r")
  expect tab.value("Hint") == "rlc?"
  if each(false, true) { tab.click("Cancel") } else { tab.press("escape") }
  expect tab.screen() == before and census(tab).sum() == 240
  tab.click("Make a lesson")
  expect read_form(tab) == form
}

test "a mistake is explained beside its field, stays as it was typed, and stops the lesson" {
  set_time_limit(10m)
  tab = open_page(has_gpu: false, is_paused: false)
  tab.click("Make a lesson")
  for (field, typed, explanation) in [
    ("Strand B", "CUG AUG GGC", "Word 2, AUG, isn't one of this cell's words."),
    ("Strand A", "CUG GGC AUC AG", "Two letters are left over. Each word has three."),
    ("Readers", "2.5", "Give a whole number from 1 to 30."),
    ("Readers", "", "Give a whole number from 1 to 30."),
    ("Carriers for CCA", "37", "Give a whole number from 1 to 36."),
    ("Title", "   ", "Give the lesson a title that isn't all spaces."),
    ("Hint", "x".repeat(201)[..], "A hint has at most 200 characters, and this has 201."),
  ] {
    good = tab.value(field)
    replace_text(tab, field, typed)
    tab.press_in("Title", "enter")
    beside = tab.attribute(field, "aria-describedby") else ""
    expect tab.texts(css(".mistake")) == [explanation]
      and tab.texts(css("#{beside}")) == [explanation]
    expect tab.value(field) == typed and tab.is_disabled("Start") and tab.is_disabled("Copy link")
    expect tab.count(css(".preview")) == (if field.starts_with("Strand") { 1 } else { 2 })
    replace_text(tab, field, good)
    expect tab.count(css(".mistake")) == 0 and not tab.is_disabled("Start")
  }

  expect tab.count(css("[role=tab]")) == 4
}

test "on a phone the form fits and works by touch, and the longest title and hint hide no strand" {
  set_time_limit(10m)
  tab = open_page(size: (360, 700), pointer: :finger)
  tab.tap("Make a lesson")
  replace_text(tab, "Title", "The longest title that a lesson may have")
  replace_text(tab, "Hint", "w".repeat(200))
  for _ in 0..6 { tab.tap("Add a strand") }
  for name in ["A", "B", "C", "D", "E", "F", "G", "H"] {
    replace_text(tab, "Strand {name}", strand_of(12).letters)
    tab.tap("{name} is a loop")
  }

  expect not tab.overflows_horizontally(css(".fields"))
  tab.tap("Start")
  wait(100ms)
  for target in [css("[role=tab][aria-selected=true]"), css(".hint")] {
    box = tab.bounding_box(target)
    expect box.x >= 0.0 and box.x + box.width <= 360.0
  }

  expect_tags_apart(tab, 8)
  (top, bottom) = (tab.bounding_box(css(".top-bar")), tab.bounding_box(css(".bottom-bar")))
  expect tab.bounding_boxes(css(".tag")).all(tag => top.height < tag.y < bottom.y - tag.height)
}

// ## Adding and removing strands

test "strands are added up to eight and removed down to one, from the keyboard" {
  set_time_limit(10m)
  tab = open_page(has_gpu: false, is_paused: false)
  tab.click("Make a lesson")
  for name in ["C", "D", "E", "F", "G", "H"] {
    tab.press_in("Add a strand", "enter")
    expect tab.is_focused("Strand {name}")
    tab.paste("Strand {name}", name)
  }

  expect tab.is_disabled("Add a strand")
  for name in ["H", "A", "A", "B", "A", "C", "A"] {
    tab.press_in("Remove {name}", "enter")
    expect tab.is_focused("Add a strand")
  }

  expect tab.value("Strand A") == "F" and tab.is_disabled("Remove A")
}

test "a strand keeps its words and its tick when one above it is removed, and a new one is empty" {
  set_time_limit(10m)
  tab = open_page(size: (1280, 720))
  for button in ["Rush hour", "Make a lesson", "C is a loop", "Remove B", "Add a strand"] {
    tab.click(button)
  }

  expect read_form(tab).strands.map(one => (one.letters.first_bytes(11), one.is_loop))
    == [("CUG CGU CUG", false), ("CCG AUC CCG", true), ("", false)]
  explanation = "A strand needs at least 3 words, and this has 0."
  expect tab.texts(css(".mistake")) == [explanation] and tab.is_disabled("Start")
  expect tab.texts(css("#{tab.attribute("Strand C", "aria-describedby") else ""}")) == [explanation]
}

test "a double click on Remove takes one strand, and a click a second later takes another" {
  set_time_limit(10m)
  pointer = each(Pointer.all)
  tab = open_page(size: (1920, 950), pointer: pointer, has_gpu: false)
  tab.click("Rush hour")
  tab.click("Make a lesson")
  press_twice(tab, pointer, middle(tab.bounding_box("Remove A")))
  expect read_form(tab).strands.map(one => one.letters[..11]) == ["GGC AGC GGG", "CCG AUC CCG"]
  wait(1s)
  press(tab, pointer, middle(tab.bounding_box("Remove A")))
  expect read_form(tab).strands.map(one => one.letters[..11]) == ["CCG AUC CCG"]
}

test "in any window, a double press on any strand's Remove leaves the rest of the form as it was" {
  set_time_limit(20m)
  (pointer, seed) = (each(Pointer.all), each(0..3))
  var rng = random.stream(seed, Int(pointer))
  tab = open_page(size: draw_size(edit rng), pointer: pointer, has_gpu: false)

  // They're short enough to take the same room, so the next one's button takes a removed one's
  // place.
  tab.visit(address_of("3 4 5 3 4 5 3 4"))
  tab.press_in("Make a lesson", "enter")
  var expected = read_form(tab)
  for _ in 0..4 {
    index = rng.below(expected.strands.size)
    button = "Remove {track.name_for(index)}"
    tab.focus(button)
    wait(1s)
    press_twice(tab, pointer, middle(tab.bounding_box(button)))
    _ = expected.strands.remove(index)
    expect read_form(tab) == expected
  }
}
