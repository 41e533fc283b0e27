// Undo never loses a written lesson without offering it back.
import test_tabs { BrowserTab, css, wait }
import ./aiming { open_window }
import ./mutating { messages }
import ./teaching { replace_text, shown_lesson }

with test_tabs

fn start_lesson(tab: BrowserTab, title: Str, letters: Str) {
  tab.click("Make a lesson")
  replace_text(tab, "Title", title)
  replace_text(tab, "Strand A", letters)
  tab.click("Start")
}

fn fifth_tab(tab: BrowserTab) -> Text { tab.texts(css("[role=tab]"))[4..].join("") }

// Starts a lesson, mutates its first word to CCG, and starts another in its place.
fn replace_edited_lesson(first: Str, second: Str) -> BrowserTab {
  tab = open_window(1280, 720, :mouse)
  start_lesson(tab, first, "AUC AUC AUC")
  tab.click(css(".tag", showing: "A"))
  tab.click("Mutate")
  tab.click(css(".mutation b", text: "CCG"))
  start_lesson(tab, second, "GGC CUG AGC")
  tab
}

test "the lesson that Undo replaces is offered back, even if it has the same title" {
  set_time_limit(10m)
  second = each("Second", "First")
  tab = replace_edited_lesson("First", second)
  tab.click("Undo")
  expect shown_lesson(tab) == "First" and messages(tab)[0] == "CCG AUC AUC"
  expect tab.is_visible("Undo")
  tab.click("Undo")
  expect shown_lesson(tab) == second and fifth_tab(tab) == second
  expect messages(tab)[0] == "GGC CUG AGC"
  tab.reload()
  expect shown_lesson(tab) == second and messages(tab)[0] == "GGC CUG AGC"
}

test "a lesson that Undo replaces is offered back even if it wasn't showing" {
  set_time_limit(10m)
  tab = replace_edited_lesson("First", "Second")
  tab.click("Rivals")
  tab.click("Undo")
  expect shown_lesson(tab) == "First" and tab.is_visible("Undo")
  wait(1s)
  tab.click("Undo")
  expect fifth_tab(tab) == "Second" and shown_lesson(tab) == "Rivals" and tab.address() == "/"
  tab.click("Second")
  expect messages(tab)[0] == "GGC CUG AGC"
}
