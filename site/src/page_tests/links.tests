// A lesson is handed out as a link, and opened from one.
import json
import test_tabs { BrowserTab, css, wait }
import ../link { sealed }
import ../plan { plan_of }
import ./helpers {
  address_of, census, open_card, open_page, rarest_word, read_form, replace_text, shown_lesson,
  swap_rarest,
}

with test_tabs

test "an edited cell goes by its link to a fresh upright window, and a reload starts it again" {
  set_time_limit(10m)
  teacher = open_page()
  open_card(teacher, "A", word: 11)
  teacher.click("Cut before it")
  teacher.click(css(".tag b", text: "B"))
  teacher.click("Make a loop")
  teacher.click("Make a lesson")
  replace_text(teacher, "Title", "Gène <b>&#% 🧬")
  teacher.type("Hint", "")
  form = read_form(teacher)
  expect form.strands.map(one => (one.letters.split(' ').list().size, one.is_loop))
    == [(10, false), (30, true), (20, false)]
  expect form.strands[2].letters[44..47] == "AGG"

  teacher.click("Copy link")
  url = teacher.value("Link")
  expect teacher.copied() == url and teacher.is_visible("The link has been copied.")
  expect url.starts_with("http") and teacher.address() == "/"

  // A link that no longer holds the form's lesson isn't left there to be copied.
  teacher.type("Readers", "20")
  expect not teacher.is_visible("Link")

  address = "/#{url.cut('#').1 else ""}"
  student = open_page(address: address, size: (390, 800), browser: "student")
  expect shown_lesson(student) == "Gène <b>&#% 🧬" and student.count(css("[role=tab]")) == 5
  expect student.count(css("[role=tab] b")) == 0 and student.texts(css(".hint")).join("") == ""

  // B's tag is inside its ring, and so needs no line.
  expect student.count(css(".tag")) == 3 and student.count(css(".stems line")) == 2
  student.click("Make a lesson")
  expect read_form(student) == form
  student.click("Cancel")
  swap_rarest(student, "C", "CGU")
  expect rarest_word(student, "C") == "Word 1 of strand C is CUG" and student.address() == address
  student.reload()
  wait(100ms)
  expect rarest_word(student, "C") == "Word 12 of strand C is AGG"
}

test "the address has the lesson as written while its tab is showing, and none on another" {
  set_time_limit(10m)
  tab = open_page(address: "/?class=7", has_gpu: false, is_paused: false)
  tab.click("Make a lesson")
  tab.type("Title", "Mine")
  tab.click("Copy link")
  address = "/?class=7#{tab.value("Link").cut('#').1 else ""}"
  tab.click("Start")
  expect tab.address() == address
  tab.click("Rivals")
  expect tab.address() == "/?class=7" and shown_lesson(tab) == "Rivals"
  tab.click("Mine")
  expect tab.address() == address
  tab.click("Rivals")
  tab.reload()
  expect shown_lesson(tab) == "One rare word" and tab.count(css("[role=tab]")) == 4
  expect tab.count(css(".toast")) == 0
}

test "Back leaves a link's lesson, and Forward starts it again" {
  set_time_limit(10m)
  tab = open_page(has_gpu: false, is_paused: false)
  tab.visit(address_of("5"))
  tab.back()
  expect shown_lesson(tab) == "One rare word" and tab.address() == "/"
  tab.forward()
  expect shown_lesson(tab) == "Mine" and census(tab).sum() == 648
}

fn expect_refusal(tab: BrowserTab) {
  expect shown_lesson(tab) == "One rare word" and tab.address() == "/"
  expect tab.count(css(".toast")) == 1 and tab.has_text(css(".toast"), "link couldn't be read")
}

test "a bad link opens the first lesson and says so, in a new page or an open one" {
  set_time_limit(10m)
  good = address_of("(12)")
  as_json = json.encode(plan_of("(12)"))
  tab = open_page(address: good[..good.size - 1], has_gpu: false, is_paused: false)
  expect_refusal(tab)
  expect tab.count(css("[role=tab]")) == 4
  for bad in [
    good[..good.size - 9],
    good[..10],
    "/#%E0%A4%",
    "/#{sealed(as_json.replace("[36,", "[37,"))}",
    "/#{sealed(as_json.replace(`["cug",`, "["))}",
  ] {
    wait(21s)
    tab.visit(good)
    expect shown_lesson(tab) == "Mine" and tab.count(css(".toast")) == 0
    tab.visit(bad)
    expect_refusal(tab)
  }
}
