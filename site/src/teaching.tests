// A teacher writes a lesson in the page's form, and starts it.
import test_tabs { css, wait }
import ./draft { strand_of }
import ./lessons
import ./page_tests/helpers {
  census, expect_tags_apart, look, open_page, rarest_word, read_form, replace_text, shown_lesson,
  shows, swap_rarest,
}
import ./world { World }

with test_tabs

test "the form is filled in from the cell, and neither typing nor Cancel touches that" {
  set_time_limit(10m)
  tab = open_page()
  swap_rarest(tab, "B", "GGG")
  tab.click("Cut")
  before = tab.screen()
  tab.click("Make a lesson")
  form = read_form(tab)
  expect form.title == "One rare word" and form.hint == lessons.hint(:rare_word)
  expect form.readers == "19" and form.carriers.join(" ") == "36 3 1 ".repeat(6).trim()
  expect form.strands.map(one => (one.letters.size, one.letters[84..87], one.is_loop))
    == [(119, "AGG", false), (119, "CGU", false)]
  expect form.strands[1].letters.starts_with("GGG CUG")

  tab.type("Hint", "rlc?")
  tab.type("Carriers for AGG", "20")

  // The page's keys stay off on a button too, and after the one with the focus has been removed.
  for (button, keys) in [("Remove B", "rl?"), ("A is a loop", "rsn")] {
    tab.click(button)
    for key in keys.chars { tab.press("{key}") }
  }

  tab.click(css("dialog h2"))
  tab.press("r")
  expect tab.value("Hint") == "rlc?"
  if each(false, true) { tab.click("Cancel") } else { tab.press("escape") }
  expect tab.screen() == before and census(tab).sum() == 240
  tab.click("Make a lesson")
  expect read_form(tab) == form
}

test "a started lesson has a fifth tab, and its shapes and counts go by its own numbers" {
  set_time_limit(10m)
  tab = open_page()
  tab.click("Make a lesson")
  tab.type("Title", "Plenty")
  tab.type("Carriers for AGG", "36")
  var typed = read_form(tab)
  tab.click("Start")
  expect tab.count(css("[role=tab]")) == 5 and shown_lesson(tab) == "Plenty"
  expect census(tab)[11] == 36 and census(tab).sum() == 275
  expect rarest_word(tab, "A") == "Word 1 of strand A is GGC"
  tab.press("?")
  expect tab.texts(css("dd .word-plentiful")) == ["CGU", "AGG"]
  expect tab.texts(css("dd .row > span")) == ["CGU 36", "CGG 3", "AGG 36"]
  tab.click("Close")

  // The word is drawn, but has no star's point.
  look(tab)
  rope = World.planned(typed.to_plan() else panic("it was started")).tracks[0].rope
  expect shows(tab, rope.knots[21] - rope.up(21) * 0.29, 0x5aa7ff)
  expect not shows(tab, rope.knots[21] + rope.up(21) * 0.52, 0x5aa7ff)

  tab.click("One rare word")
  expect census(tab).sum() == 240 and rarest_word(tab, "A") == "Word 22 of strand A is AGG"
  tab.click(css(".tag b", text: "A"))
  expect tab.texts(css(".synonym:has(.word-rare) span")) == ["1 carrier"]
  tab.press("escape")
  tab.click("Plenty")
  expect census(tab).sum() == 275
}

test "starting over returns to the lesson as written, and Undo to the edits and the numbers" {
  set_time_limit(10m)
  tab = open_page()
  tab.click("Make a lesson")
  tab.click("Remove A")
  tab.type("Title", "First")
  tab.type("Readers", "1")
  replace_text(tab, "Strand A", "atcggc ctg\nA GG")
  for (word, count) in [("AUC", "10"), ("GGC", "9"), ("CUG", "2"), ("AGG", "1")] {
    tab.type("Carriers for {word}", count)
  }

  expect ["plentiful", "scarce", "rare"].map(shape => tab.texts(css(".preview .word-{shape}")))
    == [["AUC"], ["GGC", "CUG"], ["AGG"]]
  tab.click("Start")
  expect tab.count(css(".toast")) == 0
  swap_rarest(tab, "A", "CGU")
  tab.click("Start over")
  expect rarest_word(tab, "A") == "Word 4 of strand A is AGG"

  // It's the same after a tab, and after another lesson has taken this one's place.
  for way in ["Start over", "Rivals", "Make a lesson"] {
    if way != "Start over" { tab.click(way) }
    if way == "Make a lesson" {
      tab.type("Title", "Second")
      tab.type("Carriers for AUC", "5")
      tab.click("Start")
      expect tab.texts(css("[role=tab]"))[4..] == ["Second"] and census(tab)[3] == 5
    }

    tab.click("Undo")
    expect shown_lesson(tab) == "First" and census(tab)[3] == 10
    expect rarest_word(tab, "A") == "Word 3 of strand A is CUG"
    tab.click("Make a lesson")
    expect tab.value("Strand A") == "AUC GGC CUG CGU" and tab.value("Readers") == "1"
    tab.click("Cancel")
  }
}

test "a mistake is explained beside its field, stays as it was typed, and stops the lesson" {
  set_time_limit(10m)
  tab = open_page(has_gpu: false, is_paused: false)
  tab.click("Make a lesson")
  for (field, typed, explanation) in [
    ("Strand B", "CUG AUG GGC", "Word 2, AUG, isn't one of this cell's words."),
    ("Strand A", "CUG GGC AUC AG", "Two letters are left over. Each word has three."),
    ("Readers", "2.5", "Give a whole number from 1 to 30."),
    ("Readers", "", "Give a whole number from 1 to 30."),
    ("Carriers for CCA", "37", "Give a whole number from 1 to 36."),
    ("Title", "   ", "Give the lesson a title that isn't all spaces."),
    ("Hint", "x".repeat(201)[..], "A hint has at most 200 characters, and this has 201."),
  ] {
    good = tab.value(field)
    replace_text(tab, field, typed)
    tab.press_in("Title", "enter")
    beside = tab.attribute(field, "aria-describedby") else ""
    expect tab.texts(css(".mistake")) == [explanation]
      and tab.texts(css("#{beside}")) == [explanation]
    expect tab.value(field) == typed and tab.is_disabled("Start") and tab.is_disabled("Copy link")
    expect tab.count(css(".preview")) == (if field.starts_with("Strand") { 1 } else { 2 })
    replace_text(tab, field, good)
    expect tab.count(css(".mistake")) == 0 and not tab.is_disabled("Start")
  }

  expect tab.count(css("[role=tab]")) == 4
}

test "strands are added up to eight and removed down to one, from the keyboard" {
  set_time_limit(10m)
  tab = open_page(has_gpu: false, is_paused: false)
  tab.click("Make a lesson")
  for name in ["C", "D", "E", "F", "G", "H"] {
    tab.press_in("Add a strand", "enter")
    expect tab.is_focused("Strand {name}")
    tab.paste("Strand {name}", name)
  }

  expect tab.is_disabled("Add a strand")
  for name in ["H", "A", "A", "B", "A", "C", "A"] {
    tab.press_in("Remove {name}", "enter")
    expect tab.is_focused("Add a strand")
  }

  expect tab.value("Strand A") == "F" and tab.is_disabled("Remove A")
}

test "on a phone the form fits and works by touch, and the longest title and hint hide no strand" {
  set_time_limit(10m)
  tab = open_page(size: (360, 700), pointer: :finger)
  tab.tap("Make a lesson")
  replace_text(tab, "Title", "The longest title that a lesson may have")
  replace_text(tab, "Hint", "w".repeat(200))
  for _ in 0..6 { tab.tap("Add a strand") }
  for name in ["A", "B", "C", "D", "E", "F", "G", "H"] {
    replace_text(tab, "Strand {name}", strand_of(12).letters)
    tab.tap("{name} is a loop")
  }

  expect not tab.overflows_horizontally(css(".fields"))
  tab.tap("Start")
  wait(100ms)
  for target in [css("[role=tab][aria-selected=true]"), css(".hint")] {
    box = tab.bounding_box(target)
    expect box.x >= 0.0 and box.x + box.width <= 360.0
  }

  expect_tags_apart(tab, 8)
  (top, bottom) = (tab.bounding_box(css(".top-bar")), tab.bounding_box(css(".bottom-bar")))
  expect tab.bounding_boxes(css(".tag")).all(tag => top.height < tag.y < bottom.y - tag.height)
}
