// A student mutates a word from its card. ../edits.tests follows the chains that are then made.
import shading { vec2 }
import test_tabs { BrowserTab, css, wait }
import ../track
import ../world { World }
import ./helpers {
  click_at, look, messages, mutate_to, open_card, open_page, rarest_word, replace_text, shows,
}

with test_tabs

const glycine_message = "Word 22 of strand A now means glycine, not arginine."

// The words that are offered under a bead's name, and then their numbers of carriers.
fn offered(tab: BrowserTab, bead: Str) -> Text {
  column = ".mutations > [aria-label={bead}]"
  (tab.texts(css("{column} b")) + tab.texts(css("{column} span"))).join(", ")
}

test "Mutate offers the fifteen words of the other colors, and closing the card changes nothing" {
  set_time_limit(10m)
  tab = open_page()
  open_card(tab, "A", word: 22)
  tab.click("Mutate")
  expect tab.texts(css(".mutations h3"))
    == ["leucine", "isoleucine", "glycine", "proline", "serine"]
  expect tab.texts(css(".picker b")).join(" ")
    == "CUG CUC CUA AUC AUU AUA GGC GGG GGA CCG CCA CCC AGC UCC UCA"
  expect offered(tab, "glycine") == "GGC, GGG, GGA, 36 carriers, 3 carriers, 1 carrier"
  expect ["plentiful", "scarce", "rare"].map(
    shape => tab.texts(css("[aria-label=glycine] .word-{shape}"))
  ) == [["GGC"], ["GGG"], ["GGA"]]

  if each(false, true) { tab.press("escape") } else { click_at(tab, vec2(-15, 0)) }
  expect not tab.is_visible(css(".picker"))
  expect rarest_word(tab, "A") == "Word 22 of strand A is AGG"
  tab.click("Start over")
  expect tab.count(css(".toast")) == 0
}

test "the offer follows the card's arrows, and the synonyms come back" {
  set_time_limit(10m)
  tab = open_page()
  open_card(tab, "A", word: 22)
  tab.click("Mutate")
  tab.click("Next word")
  expect tab.texts(css(".mutations h3"))
    == ["isoleucine", "glycine", "arginine", "proline", "serine"]
  expect tab.is_focused("Next word")
  tab.click("Mutate")
  expect tab.texts(css(".picker b")) == ["CUG", "CUC", "CUA"]
  mutate_to(tab, "AGG")
  expect tab.has_text(css(".toast"), "Word 23 of strand A now means arginine, not leucine.")

  // A new card starts with its synonyms.
  open_card(tab, "A", word: 23)
  expect tab.texts(css(".picker b")) == ["CGU", "CGG", "AGG"]
}

test "a double click on Mutate presses it twice, and chooses no word" {
  set_time_limit(10m)
  tab = open_page()
  open_card(tab, "A", word: 22)
  tab.double_click("Mutate")
  expect tab.texts(css(".picker b")) == ["CGU", "CGG", "AGG"] and tab.count(css(".toast")) == 0
  tab.click("Mutate")
  expect tab.count(css(".mutation")) == 15
}

test "a paused cell shows a mutation at once, with its readers where they were" {
  set_time_limit(10m)
  tab = open_page()
  open_card(tab, "A", word: 22)
  mutate_to(tab, "GGC")
  expect tab.is_visible(glycine_message) and not tab.is_visible(css(".picker"))
  expect tab.texts(css(".tag > *")) == ["A", "3/min", "7 stuck", "B", "9/min"]

  // The word has glycine's color, and no star's point.
  look(tab)
  track = World(:rare_word).tracks[0]
  (knot, up) = (track.rope.knots[21], track.rope.up(21))
  expect shows(tab, knot - up * 0.29, 0x45e3cd)
  expect not shows(tab, knot + up * 0.52, 0x45e3cd) and not shows(tab, knot + up * 0.52, 0x5aa7ff)
  for reader in track.strand.readers[..6] {
    along = F32(reader.at)
    expect shows(tab, track.rope.point(along) + track.rope.up(along), 0xb03c30)
  }
}

test "just one word is mutated, even with Swap all ticked, and it then has its own synonyms" {
  set_time_limit(10m)
  tab = open_page()
  before = messages(tab)
  open_card(tab, "A", word: 30)
  expect tab.is_checked("Swap all 6 on this strand")
  mutate_to(tab, "CCG")
  after = messages(tab)
  expect after == ["{before[0][..116]}CCG", before[1]]
  expect [2, 8, 11, 17, 23].all(word => after[0].split(' ').list()[word - 1] == "CUG")
  open_card(tab, "A", word: 30)
  expect tab.texts(css(".picker hgroup > *")) == ["CCG means proline", "Word 30 of strand A"]
  expect tab.texts(css(".synonym b")) == ["CCG", "CCA", "CCC"]
}

test "in a teacher's running lesson, the offer goes by her numbers, and a loop stays a loop" {
  set_time_limit(10m)
  tab = open_page()
  tab.click("Make a lesson")
  tab.click("Remove B")
  replace_text(tab, "Strand A", "CUG".repeat(12))
  tab.click("A is a loop")
  tab.type("Readers", "1")
  tab.type("Carriers for UCA", "20")
  tab.click("Start")
  tab.set_frame_rate(15)
  tab.click("Pause")
  tab.press_in(css(".tag"), "enter")
  tab.click("Previous word")
  tab.click("Mutate")
  wait(1s)
  expect offered(tab, "serine") == "AGC, UCC, UCA, 36 carriers, 3 carriers, 20 carriers"
  tab.click(css(".mutation .word-plentiful", text: "UCA"))
  expect tab.is_visible("Word 12 of strand A now means serine, not leucine.")
  tab.click("Make a lesson")
  expect tab.value("Strand A") == "{"CUG ".repeat(11)}UCA" and tab.is_checked("A is a loop")
}

test "a word can be mutated by the keyboard alone, starting from its strand's tag" {
  set_time_limit(10m)
  tab = open_page()
  open_card(tab, "A")
  tab.press("tab")
  expect tab.is_focused("Mutate")
  for _ in 0..2 { tab.press("enter") }
  for _ in 0..7 { tab.press("tab") }
  expect tab.texts(css(".picker :focus b")) == ["GGC"]
  tab.press("enter")
  expect tab.is_visible(glycine_message) and not tab.is_visible(css(".picker"))
  expect messages(tab)[0][84..87] == "GGC"
}

test "on a phone, all fifteen words are in sight, and a touch chooses one" {
  set_time_limit(10m)
  tab = open_page(size: (390, 760), pointer: :finger)
  tab.tap(css(".tag", showing: "A"))
  tab.tap("Mutate")
  wait(100ms)
  (buttons, captions) =
    (tab.bounding_boxes(css(".mutation")), tab.bounding_boxes(css(".mutation span")))
  expect buttons.size == 15 and not tab.overflows_horizontally(css(".picker"))
  for k, box in buttons {
    expect 0.0 <= box.x <= 390.0 - box.width and 0.0 <= box.y <= 760.0 - box.height
    expect box.width >= 44.0 and box.height >= 44.0 and captions[k].width <= box.width
    expect buttons[..k].all(other => not other.overlaps(box))
  }

  tab.tap(css(".mutation b", text: "GGC"))
  expect tab.is_visible(glycine_message) and messages(tab)[0][84..87] == "GGC"
}

test "a word can be mutated again and again, and back to what it was" {
  set_time_limit(10m)
  tab = open_page(size: (390, 760), pointer: :finger)
  for spelling in ["UCA", "CUA", "CCC", "GGA", "AUA", "AGG"] {
    tab.tap(css(".tag", showing: "A"))
    tab.tap("Mutate")
    tab.tap(css(".mutation b", text: spelling))
  }

  expect tab.is_visible("Word 22 of strand A now means arginine, not isoleucine.")
}
