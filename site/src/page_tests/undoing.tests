// Undo brings back the edits that a lesson's start cleared, and never loses a written lesson
// without offering it back.
import random
import test_tabs { BrowserTab, css, wait }
import ./helpers {
  Pointer, address_of, census, messages, middle, mutate_rarest, mutate_to, open_card, open_page,
  press_twice, rarest_word, replace_text, shown_lesson, swap_rarest,
}

with test_tabs

fn count_offers(tab: BrowserTab) -> Int { tab.count(css(".toast"), showing: "Undo") }

fn expect_one_offer(tab: BrowserTab, message: Str) {
  expect count_offers(tab) == 1 and tab.is_visible(message)
}

// ## Getting edits back

test "a student's swaps, cuts and loops can be got back, whatever cleared them" {
  set_time_limit(20m)
  tab = open_page()
  tab.set_frame_rate(5)
  for (edit_label, expected) in [
    ("CGU", "GGC means glycine"), ("Cut before it", "C"), ("Make a loop", "Open the loop"),
  ] {
    tab.click(css(".tag", showing: "A"))
    tab.click(if edit_label == "CGU" { css(".synonym b", text: "CGU") } else { edit_label })
    for key in ["r", "right", "end"] {
      tab.press_in("One rare word", key)
      tab.click("Undo")
      tab.click(css(".tag", showing: "A"))
      expect tab.is_visible(expected) and tab.has_text(css(".hint"), "A and B spell")
      tab.press("escape")
    }

    tab.click("Start over")
    wait(15s)
  }

  // There's nothing to get back from a lesson that's as it was given.
  tab.click("Rivals")
  expect tab.count(css(".toast")) == 0
}

test "edits that have been reversed by hand leave nothing to undo" {
  set_time_limit(10m)
  tab = open_page(size: (1280, 720))
  for spelling in ["CCC", "AGG"] { mutate_rarest(tab, "A", spelling) }
  for button in ["Make a loop", "Open the loop"] {
    open_card(tab, "B")
    tab.click(button)
  }

  tab.click("Start over")
  expect count_offers(tab) == 0
  mutate_rarest(tab, "A", "CCC")
  tab.click("Start over")
  expect_one_offer(tab, `Your changes to "One rare word" were cleared.`)
}

fn pressed_buttons(tab: BrowserTab) -> List<Str> {
  ["Swap", "Cut", "Loop", "Pause", "Fast forward"].filter(
    button => tab.attribute(button, "aria-pressed") == "true"
  )
}

test "starting a lesson chooses Swap, but Undo leaves the tool, and neither touches the clock" {
  set_time_limit(10m)
  tab = open_page(size: (1280, 720))
  mutate_rarest(tab, "A", "CCC")
  for key in ["c", "f"] { tab.press(key) }
  expect pressed_buttons(tab) == ["Cut", "Pause", "Fast forward"]
  tab.click("Rivals")
  expect pressed_buttons(tab) == ["Swap", "Pause", "Fast forward"]
  tab.press("l")
  tab.click("Undo")
  expect shown_lesson(tab) == "One rare word"
  expect pressed_buttons(tab) == ["Loop", "Pause", "Fast forward"]
  tab.press("p")
  expect pressed_buttons(tab) == ["Loop", "Fast forward"]
  tab.press("n")
  expect tab.texts(css("dialog h2")) == ["Carriers"]
}

fn expect_b_ending(tab: BrowserTab, ending: Str) {
  carriers = census(tab)
  expect messages(tab)[1].ends_with(ending) and carriers.sum() == 240 and carriers[14] == 1
}

test "a mutation is in a lesson and its link, starting over clears it, and Undo brings it back" {
  set_time_limit(10m)
  tab = open_page()
  open_card(tab, "B", word: 30)
  mutate_to(tab, "CCC")
  expect_b_ending(tab, "CGU CCC")
  tab.click("Make a lesson")
  tab.click("Copy link")
  address = "/#{tab.value("Link").cut('#').1 else ""}"
  tab.click("Cancel")
  tab.click("Start over")
  expect_b_ending(tab, "CGU CUG")
  tab.click("Undo")
  expect_b_ending(tab, "CGU CCC")

  student = open_page(address: address, browser: "student")
  expect_b_ending(student, "CGU CCC")
  expect messages(student) == messages(tab)
}

test "starting over returns to the lesson as written, and Undo to the edits and the numbers" {
  set_time_limit(10m)
  tab = open_page()
  tab.click("Make a lesson")
  tab.click("Remove A")
  tab.type("Title", "First")
  tab.type("Readers", "1")
  replace_text(tab, "Strand A", "atcggc ctg\nA GG")
  for (word, count) in [("AUC", "10"), ("GGC", "9"), ("CUG", "2"), ("AGG", "1")] {
    tab.type("Carriers for {word}", count)
  }

  expect ["plentiful", "scarce", "rare"].map(shape => tab.texts(css(".preview .word-{shape}")))
    == [["AUC"], ["GGC", "CUG"], ["AGG"]]
  tab.click("Start")
  expect tab.count(css(".toast")) == 0
  swap_rarest(tab, "A", "CGU")
  tab.click("Start over")
  expect rarest_word(tab, "A") == "Word 4 of strand A is AGG"

  // It's the same after a tab, and after another lesson has taken this one's place.
  for way in ["Start over", "Rivals", "Make a lesson"] {
    if way != "Start over" { tab.click(way) }
    if way == "Make a lesson" {
      tab.type("Title", "Second")
      tab.type("Carriers for AUC", "5")
      tab.click("Start")
      expect tab.texts(css("[role=tab]"))[4..] == ["Second"] and census(tab)[3] == 5
    }

    tab.click("Undo")
    expect shown_lesson(tab) == "First" and census(tab)[3] == 10
    expect rarest_word(tab, "A") == "Word 3 of strand A is CUG"
    tab.click("Make a lesson")
    expect tab.value("Strand A") == "AUC GGC CUG CGU" and tab.value("Readers") == "1"
    tab.click("Cancel")
  }
}

test "a link starts its lesson in a page that's already open, and Undo brings back the edits" {
  set_time_limit(10m)
  (first, second) = (address_of("5", "First"), address_of("6 7", "Second"))
  tab = open_page(address: first)
  for (opened, title) in [(second, "Second"), (first, "First")] {
    swap_rarest(tab, "A", "CUA")
    tab.click("Make a lesson")
    tab.visit(opened)
    wait(100ms)
    expect shown_lesson(tab) == title and tab.address() == opened and tab.count(css("dialog")) == 0
    expect rarest_word(tab, "A") == "Word 1 of strand A is CUG"
    tab.click("Undo")
    expect shown_lesson(tab) == "First" and tab.address() == first
    expect rarest_word(tab, "A") == "Word 1 of strand A is CUA"

    // Only a different lesson is offered back.
    expect tab.is_visible("Undo") == (title == "Second")
    if title == "Second" { tab.click("Dismiss") }
    swap_rarest(tab, "A", "CUG")
  }
}

// ## The fifth tab

fn start_lesson(tab: BrowserTab, title: Str, letters: Str) {
  tab.click("Make a lesson")
  replace_text(tab, "Title", title)
  replace_text(tab, "Strand A", letters)
  tab.click("Start")
}

fn fifth_tab(tab: BrowserTab) -> Text { tab.texts(css("[role=tab]"))[4..].join("") }

// Starts a lesson, mutates its first word to CCG, and starts another in its place.
fn replace_edited_lesson(first: Str, second: Str) -> BrowserTab {
  tab = open_page(size: (1280, 720))
  start_lesson(tab, first, "AUC AUC AUC")
  mutate_rarest(tab, "A", "CCG")
  start_lesson(tab, second, "GGC CUG AGC")
  tab
}

test "the lesson that Undo replaces is offered back, even if it has the same title" {
  set_time_limit(10m)
  second = each("Second", "First")
  tab = replace_edited_lesson("First", second)
  tab.click("Undo")
  expect shown_lesson(tab) == "First" and messages(tab)[0] == "CCG AUC AUC"
  expect tab.is_visible("Undo")
  tab.click("Undo")
  expect shown_lesson(tab) == second and fifth_tab(tab) == second
  expect messages(tab)[0] == "GGC CUG AGC"
  tab.reload()
  expect shown_lesson(tab) == second and messages(tab)[0] == "GGC CUG AGC"
}

test "a lesson that Undo replaces is offered back even if it wasn't showing" {
  set_time_limit(10m)
  tab = replace_edited_lesson("First", "Second")
  tab.click("Rivals")
  tab.click("Undo")
  expect shown_lesson(tab) == "First" and tab.is_visible("Undo")
  wait(1s)
  tab.click("Undo")
  expect fifth_tab(tab) == "Second" and shown_lesson(tab) == "Rivals" and tab.address() == "/"
  tab.click("Second")
  expect messages(tab)[0] == "GGC CUG AGC"
}

test "one offer brings back both the lesson that Undo replaced and its edits" {
  set_time_limit(10m)
  tab = open_page(size: (1280, 720))
  for (title, spelling) in [("First", "CCC"), ("Second", "GGA")] {
    tab.click("Make a lesson")
    replace_text(tab, "Title", title)
    tab.click("Start")
    mutate_rarest(tab, "A", spelling)
  }

  expect_one_offer(tab, `Your changes to "First" were cleared.`)
  tab.click("Undo")
  expect_one_offer(tab, `The lesson "Second" was replaced. Your changes to "Second" were cleared.`)
  tab.click("Undo")
  expect shown_lesson(tab) == "Second" and rarest_word(tab, "A") == "Word 22 of strand A is GGA"
}

test "a double press on Undo doesn't take the Undo that appears in its place" {
  set_time_limit(10m)
  tab = replace_edited_lesson("First", "Second")
  press_twice(tab, each(Pointer.all), middle(tab.bounding_box("Undo")))
  expect shown_lesson(tab) == "First" and tab.has_text(css(".toast"), `"Second" was replaced`)
}

test "on a phone, the widest title leaves Undo in sight" {
  set_time_limit(10m)
  tab = replace_edited_lesson("First", "W".repeat(40))
  tab.resize(320, 568)
  tab.click("Undo")
  box = tab.bounding_box("Undo")
  expect 0.0 <= box.x <= 320.0 - box.width and not tab.overflows_horizontally(css(".toast"))
}

test "after any lessons, links, tabs and edits, Undo offers back whatever it takes off the fifth tab" {
  set_time_limit(20m)
  var rng = random.new(each(0..3))
  tab = open_page(size: (1280, 720))
  tab.set_frame_rate(5)
  var replacements = 0
  for step in 0..30 {
    // Most cells get an edit, so that there's plenty to undo.
    if rng.chance(0.6) {
      open_card(tab, "A")
      tab.press_in(css(".synonym:nth-child(2)"), "enter")
    }

    (fifth, offers) = (fifth_tab(tab), count_offers(tab))
    match rng.below(if offers == 0 { 4 } else { 8 }) {
      0 | 1 => tab.visit(address_of("5", "Link {step}"))
      2 => {
        tab.press_in("Make a lesson", "enter")
        replace_text(tab, "Title", "Form {step}")
        tab.press_in("Start", "enter")
      }
      3 => tab.press_in(css("[role=tab][aria-selected=true]"), "left")
      else => {
        tab.press_in(
          css(".toast:nth-child({rng.between(1, offers)}) button", text: "Undo"),
          "enter",
        )
        if fifth_tab(tab) == fifth { continue }
        replacements += 1

        // One offer has been taken, and one made.
        expect count_offers(tab) == offers
        if rng.chance(0.5) { continue }
        wait(9s)
        for key in ["f8", "enter"] { tab.press(key) }
        expect fifth_tab(tab) == fifth and count_offers(tab) > 0
      }
    }
  }

  expect replacements >= 2
}
