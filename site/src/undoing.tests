// Undo never loses a written lesson without offering it back.
import random
import test_tabs { BrowserTab, css, wait }
import ./page_tests/helpers {
  Pointer, address_of, messages, middle, mutate_to, open_card, open_page, press_twice, replace_text,
  shown_lesson,
}

with test_tabs

fn start_lesson(tab: BrowserTab, title: Str, letters: Str) {
  tab.click("Make a lesson")
  replace_text(tab, "Title", title)
  replace_text(tab, "Strand A", letters)
  tab.click("Start")
}

fn fifth_tab(tab: BrowserTab) -> Text { tab.texts(css("[role=tab]"))[4..].join("") }

// Starts a lesson, mutates its first word to CCG, and starts another in its place.
fn replace_edited_lesson(first: Str, second: Str) -> BrowserTab {
  tab = open_page(size: (1280, 720))
  start_lesson(tab, first, "AUC AUC AUC")
  tab.click(css(".tag", showing: "A"))
  mutate_to(tab, "CCG")
  start_lesson(tab, second, "GGC CUG AGC")
  tab
}

test "the lesson that Undo replaces is offered back, even if it has the same title" {
  set_time_limit(10m)
  second = each("Second", "First")
  tab = replace_edited_lesson("First", second)
  tab.click("Undo")
  expect shown_lesson(tab) == "First" and messages(tab)[0] == "CCG AUC AUC"
  expect tab.is_visible("Undo")
  tab.click("Undo")
  expect shown_lesson(tab) == second and fifth_tab(tab) == second
  expect messages(tab)[0] == "GGC CUG AGC"
  tab.reload()
  expect shown_lesson(tab) == second and messages(tab)[0] == "GGC CUG AGC"
}

test "a lesson that Undo replaces is offered back even if it wasn't showing" {
  set_time_limit(10m)
  tab = replace_edited_lesson("First", "Second")
  tab.click("Rivals")
  tab.click("Undo")
  expect shown_lesson(tab) == "First" and tab.is_visible("Undo")
  wait(1s)
  tab.click("Undo")
  expect fifth_tab(tab) == "Second" and shown_lesson(tab) == "Rivals" and tab.address() == "/"
  tab.click("Second")
  expect messages(tab)[0] == "GGC CUG AGC"
}

test "a double press on Undo doesn't take the Undo that appears in its place" {
  set_time_limit(10m)
  tab = replace_edited_lesson("First", "Second")
  press_twice(tab, each(Pointer.all), middle(tab.bounding_box("Undo")))
  expect shown_lesson(tab) == "First" and tab.has_text(css(".toast"), `"Second" was replaced`)
}

test "on a phone, the widest title leaves Undo in sight" {
  set_time_limit(10m)
  tab = replace_edited_lesson("First", "W".repeat(40))
  tab.resize(320, 568)
  tab.click("Undo")
  box = tab.bounding_box("Undo")
  expect 0.0 <= box.x <= 320.0 - box.width and not tab.overflows_horizontally(css(".toast"))
}

fn count_offers(tab: BrowserTab) -> Int { tab.count(css(".toast"), showing: "Undo") }

test "after any lessons, links, tabs and edits, Undo offers back whatever it takes off the fifth tab" {
  set_time_limit(20m)
  var rng = random.new(each(0..3))
  tab = open_page(size: (1280, 720))
  tab.set_frame_rate(5)
  var replacements = 0
  for step in 0..30 {
    // Most cells get an edit, so that there's plenty to undo.
    if rng.chance(0.6) {
      open_card(tab, "A")
      tab.press_in(css(".synonym:nth-child(2)"), "enter")
    }

    (fifth, offers) = (fifth_tab(tab), count_offers(tab))
    match rng.below(if offers == 0 { 4 } else { 8 }) {
      0 | 1 => tab.visit(address_of("5", "Link {step}"))
      2 => {
        tab.press_in("Make a lesson", "enter")
        replace_text(tab, "Title", "Form {step}")
        tab.press_in("Start", "enter")
      }
      3 => tab.press_in(css("[role=tab][aria-selected=true]"), "left")
      else => {
        tab.press_in(
          css(".toast:nth-child({rng.between(1, offers)}) button", text: "Undo"),
          "enter",
        )
        if fifth_tab(tab) == fifth { continue }
        replacements += 1

        // One offer has been taken, and one made.
        expect count_offers(tab) == offers
        if rng.chance(0.5) { continue }
        wait(9s)
        for key in ["f8", "enter"] { tab.press(key) }
        expect fifth_tab(tab) == fifth and count_offers(tab) > 0
      }
    }
  }

  expect replacements >= 2
}
