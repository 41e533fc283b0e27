// A lesson is started from its tab, and a written one has a fifth tab of its own.
import shading { vec2 }
import test_tabs { css }
import ../world { World }
import ./helpers { census, look, open_page, rarest_word, read_form, shown_lesson, shows }

with test_tabs

test "choosing a lesson shows its hint and its strands" {
  set_time_limit(3m)
  tab = open_page()
  tab.click("Roundabout")
  look(tab)
  expect tab.has_text(css(".hint"), "Nine readers")
  expect shows(tab, World(:roundabout).tracks[2].rope.knots[0] - vec2(0, 0.29), 0xff80b8)
}

test "a started lesson has a fifth tab, and its shapes and counts go by its own numbers" {
  set_time_limit(10m)
  tab = open_page()
  tab.click("Make a lesson")
  tab.type("Title", "Plenty")
  tab.type("Carriers for AGG", "36")
  var typed = read_form(tab)
  tab.click("Start")
  expect tab.count(css("[role=tab]")) == 5 and shown_lesson(tab) == "Plenty"
  expect census(tab)[11] == 36 and census(tab).sum() == 275
  expect rarest_word(tab, "A") == "Word 1 of strand A is GGC"
  tab.press("?")
  expect tab.texts(css("dd .word-plentiful")) == ["CGU", "AGG"]
  expect tab.texts(css("dd .row > span")) == ["CGU 36", "CGG 3", "AGG 36"]
  tab.click("Close")

  // The word is drawn, but has no star's point.
  look(tab)
  rope = World.planned(typed.to_plan() else panic("it was started")).tracks[0].rope
  expect shows(tab, rope.knots[21] - rope.up(21) * 0.29, 0x5aa7ff)
  expect not shows(tab, rope.knots[21] + rope.up(21) * 0.52, 0x5aa7ff)

  tab.click("One rare word")
  expect census(tab).sum() == 240 and rarest_word(tab, "A") == "Word 22 of strand A is AGG"
  tab.click(css(".tag b", text: "A"))
  expect tab.texts(css(".synonym:has(.word-rare) span")) == ["1 carrier"]
  tab.press("escape")
  tab.click("Plenty")
  expect census(tab).sum() == 275
}
