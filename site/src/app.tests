// These open the page with a GPU. The world is the same on every run, so a test makes a twin of it
// to learn where each thing should be, and then looks for it in the picture.
import shading { vec2 }
import test_tabs { BrowserTab, css, wait }
import ./page_tests/helpers {
  card_place, click_at, expect_tags_apart, fitted, look, open_card, open_page, shows,
}
import ./world { World }

with test_tabs

test "choosing a lesson shows its hint and its strands" {
  set_time_limit(3m)
  tab = open_page()
  tab.click("Roundabout")
  look(tab)
  expect tab.has_text(css(".hint"), "Nine readers")
  expect shows(tab, World(:roundabout).tracks[2].rope.knots[0] - vec2(0, 0.29), 0xff80b8)
}

test "a word's card offers its synonyms, and swaps it here or throughout" {
  set_time_limit(3m)
  tab = open_page()
  tab.click("Rivals")
  knots = World(:rivals).tracks[0].rope.knots
  click_at(tab, knots[13])
  expect tab.texts(css(".picker hgroup > *")) == ["UCA means serine", "Word 14 of strand A"]
  expect tab.texts(css(".synonym b")) == ["AGC", "UCC", "UCA"]
  expect tab.texts(css(".synonym span")) == ["36 carriers", "3 carriers", "1 carrier"]
  expect tab.texts(css(".synonym small"))[0] == "36 free"
  tab.click(css(".synonym b", text: "UCC"))
  expect not tab.is_visible(css(".picker"))

  click_at(tab, knots[15])
  tab.click("Swap all 5 on this strand")
  tab.click(css(".synonym b", text: "AGC"))
  click_at(tab, knots[15])
  expect tab.is_visible("AGC means serine")
  tab.click("Next word")
  tab.click("Next word")
  expect tab.texts(css(".picker hgroup > *")) == ["UCC means serine", "Word 18 of strand A"]
  tab.press("escape")
  expect not tab.is_visible(css(".picker"))
}

test "pressing Enter on Next word again and again swaps nothing" {
  set_time_limit(3m)
  tab = open_page()
  open_card(tab, "A")
  tab.focus("Next word")
  for _ in 0..8 { tab.press("enter") }
  expect tab.texts(css(".picker hgroup > *")) == ["CUG means leucine", "Word 30 of strand A"]
}

test "the focus stays on a card's arrow all the way round a strand, in either direction" {
  set_time_limit(5m)
  tab = open_page()
  tab.click("Roundabout")
  open_card(tab, "A")
  for arrow in ["Next word", "Previous word"] {
    tab.focus(arrow)
    for _ in 0..21 {
      tab.press("enter")
      expect tab.is_focused(arrow)
    }

    expect tab.texts(css(".picker p")) == ["Word 1 of strand A"]
  }
}

test "a tap on another word moves the card to it" {
  set_time_limit(3m)
  tab = open_page()
  knots = World(:rare_word).tracks[0].rope.knots
  for word in [2, 27] { click_at(tab, knots[word]) }
  box = tab.bounding_box(css(".picker"))
  expect (box.x + box.width / 2.0).is_near(F64(fitted.to_pixel(knots[27]).x), 2.0)
}

fn card_state(tab: BrowserTab) -> (Text, F64, F64, List<Text>) {
  box = tab.bounding_box(css(".picker"))
  (card_place(tab), box.x, box.y, tab.texts(css(".picker :focus b")))
}

test "a card opens in the same place and with the same focus, whatever card was open before" {
  set_time_limit(20m)
  tab = open_page()
  ways: List<(Text, Size?)> = [("A", 15), ("A", 25), ("A", none), ("B", none)]
  for (strand, word) in ways {
    open_card(tab, strand, word: word)
    alone = card_state(tab)
    expect alone.3.size == 1
    for (earlier_strand, earlier_word) in ways {
      tab.press("escape")
      open_card(tab, earlier_strand, word: earlier_word)
      tab.click("Next word")
      open_card(tab, strand, word: word)
      expect card_state(tab) == alone
    }

    tab.press("escape")
    expect not tab.is_visible(css(".picker"))
  }
}

test "the tags show the jam, and show it gone once the rare word has been swapped" {
  set_time_limit(5m)
  tab = open_page()
  twin = World(:rare_word)
  expect twin.tracks.map(track => track.tally.total) == [1, 3]
  expect tab.texts(css(".tag > *")) == ["A", "3/min", "7 stuck", "B", "9/min"]
  expect tab.texts(css(".total")) == ["12 chains a minute"]
  tab.click(css(".tag b", text: "A"))
  expect tab.is_visible("AGG means arginine")
  tab.click(css(".synonym b", text: "CGU"))
  tab.set_frame_rate(15)
  tab.click("Pause")
  tab.click("Fast forward")
  wait(20s)
  expect tab.texts(css(".rate")).count(rate => (rate.cut('/').0.to_int() else 0) >= 8) == 2
  expect tab.count(css(".stuck")) == 0
  tab.click("Start over")
  expect tab.is_visible("7 stuck")
}

test "a student's swaps, cuts and loops can be got back, whatever cleared them" {
  set_time_limit(20m)
  tab = open_page()
  tab.set_frame_rate(5)
  for (edit_label, expected) in [
    ("CGU", "GGC means glycine"), ("Cut before it", "C"), ("Make a loop", "Open the loop"),
  ] {
    tab.click(css(".tag", showing: "A"))
    tab.click(if edit_label == "CGU" { css(".synonym b", text: "CGU") } else { edit_label })
    for key in ["r", "right", "end"] {
      tab.press_in("One rare word", key)
      tab.click("Undo")
      tab.click(css(".tag", showing: "A"))
      expect tab.is_visible(expected) and tab.has_text(css(".hint"), "A and B spell")
      tab.press("escape")
    }

    tab.click("Start over")
    wait(15s)
  }

  // There's nothing to get back from a lesson that's as it was given.
  tab.click("Rivals")
  expect tab.count(css(".toast")) == 0
}

test "the census counts each word's carriers, and the help explains them" {
  set_time_limit(3m)
  tab = open_page()
  tab.click("Count the carriers")
  [words, loaded, empty, totals] = [1, 3, 4, 5].map(
    column => tab.texts(css("tbody tr:has(> :nth-child(5)) > :nth-child({column})"))
  ) else panic("four columns were read")
  expect [words[11], loaded[11], empty[11]] == ["AGG", "0", "1"]
  expect totals.join(" ") == "36 3 1 ".repeat(6).trim()
  tab.click("Close")
  tab.press("?")
  expect tab.has_text(css("dialog"), "swims to the wheel of its color")
}

test "no tag covers another, even on short pieces that are still end to end" {
  set_time_limit(3m)
  tab = open_page()
  rope = World(:rare_word).tracks[0].rope
  tab.click("Cut")
  for piece in 1..=6 { click_at(tab, rope.point(F32(piece * 3) - 0.6)) }
  for (width, height) in [(800, 560), (1600, 1000), (720, 360), (390, 800)] {
    tab.resize(width, height)
    wait(50ms)
    expect_tags_apart(tab, 8)
  }
}

test "a minute after a loop is made beside a cut strand, the four tags are apart" {
  set_time_limit(5m)
  tab = open_page()
  tab.click("Rush hour")
  click_at(tab, World(:rush_hour).tracks[1].rope.knots[9])
  tab.click("Cut before it")
  tab.set_frame_rate(15)
  tab.click("Pause")
  wait(3s)
  tab.click("Pause")
  tab.click(css(".tag b", text: "A"))
  tab.click("Make a loop")
  tab.click("Pause")
  tab.click("Fast forward")
  wait(15s)
  expect_tags_apart(tab, 4)

  // A's tag is inside its ring, and so needs no line.
  expect tab.count(css(".stems line")) == 3
}

test "a line joins each tag to its own strand" {
  set_time_limit(3m)
  tab = open_page()
  (tags, stems) = (tab.bounding_boxes(css(".tag")), tab.bounding_boxes(css(".stems line")))
  for index, track in World(:rare_word).tracks {
    (tag, stem) = (tags[index], stems[index])
    word_edge = fitted.to_pixel(track.rope.point(2.5) + vec2(0, 0.45)).to_f64()
    expect stem.x.is_near(word_edge.x, 12.0) and stem.y.is_near(word_edge.y, 2.0)
    expect (stem.y + stem.height).is_near(tag.y, 2.0) and tag.x < stem.x < tag.x + tag.width
  }
}

test "no run of clicks and keys makes the page panic" {
  set_time_limit(20m)
  tab = open_page()
  tab.run_random_steps(60)
  expect tab.is_visible(css("canvas"))
}
