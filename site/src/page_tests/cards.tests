// A word's card offers its synonyms, and steps from word to word without editing anything.
import random
import test_tabs { BrowserTab, css, wait }
import ../world { World }
import ./helpers {
  Pointer, card_place, click_at, draw_size, expect_unedited, fitted, middle, open_card, open_page,
  press, uncovered_words,
}

with test_tabs

test "a word's card offers its synonyms, and swaps it here or throughout" {
  set_time_limit(3m)
  tab = open_page()
  tab.click("Rivals")
  knots = World(:rivals).tracks[0].rope.knots
  click_at(tab, knots[13])
  expect tab.texts(css(".picker hgroup > *")) == ["UCA means serine", "Word 14 of strand A"]
  expect tab.texts(css(".synonym b")) == ["AGC", "UCC", "UCA"]
  expect tab.texts(css(".synonym span")) == ["36 carriers", "3 carriers", "1 carrier"]
  expect tab.texts(css(".synonym small"))[0] == "36 free"
  tab.click(css(".synonym b", text: "UCC"))
  expect not tab.is_visible(css(".picker"))

  click_at(tab, knots[15])
  tab.click("Swap all 5 on this strand")
  tab.click(css(".synonym b", text: "AGC"))
  click_at(tab, knots[15])
  expect tab.is_visible("AGC means serine")
  tab.click("Next word")
  tab.click("Next word")
  expect tab.texts(css(".picker hgroup > *")) == ["UCC means serine", "Word 18 of strand A"]
  tab.press("escape")
  expect not tab.is_visible(css(".picker"))
}

test "Swap all stays unticked from card to card and lesson to lesson, until a reload" {
  set_time_limit(10m)
  tab = open_page(size: (1280, 720))
  open_card(tab, "B")
  tab.click("Swap all 5 on this strand")
  tab.press("escape")
  tab.click("Rivals")
  open_card(tab, "A")
  expect card_place(tab) == "Word 14 of strand A"
  expect not tab.is_checked("Swap all 5 on this strand")
  tab.click(css(".synonym b", text: "AGC"))
  open_card(tab, "A")
  expect card_place(tab) == "Word 16 of strand A"
  expect not tab.is_checked("Swap all 4 on this strand")
  tab.reload()
  wait(100ms)
  open_card(tab, "B")
  expect tab.is_checked("Swap all 5 on this strand")
}

test "a tap on another word moves the card to it" {
  set_time_limit(3m)
  tab = open_page()
  knots = World(:rare_word).tracks[0].rope.knots
  for word in [2, 27] { click_at(tab, knots[word]) }
  box = tab.bounding_box(css(".picker"))
  expect (box.x + box.width / 2.0).is_near(F64(fitted.to_pixel(knots[27]).x), 2.0)
}

fn card_state(tab: BrowserTab) -> (Text, F64, F64, List<Text>) {
  box = tab.bounding_box(css(".picker"))
  (card_place(tab), box.x, box.y, tab.texts(css(".picker :focus b")))
}

test "a card opens in the same place and with the same focus, whatever card was open before" {
  set_time_limit(20m)
  tab = open_page()
  ways: List<(Text, Size?)> = [("A", 15), ("A", 25), ("A", none), ("B", none)]
  for (strand, word) in ways {
    open_card(tab, strand, word: word)
    alone = card_state(tab)
    expect alone.3.size == 1
    for (earlier_strand, earlier_word) in ways {
      tab.press("escape")
      open_card(tab, earlier_strand, word: earlier_word)
      tab.click("Next word")
      open_card(tab, strand, word: word)
      expect card_state(tab) == alone
    }

    tab.press("escape")
    expect not tab.is_visible(css(".picker"))
  }
}

// ## Stepping from the keyboard

test "pressing Enter on Next word again and again swaps nothing" {
  set_time_limit(3m)
  tab = open_page()
  open_card(tab, "A")
  tab.focus("Next word")
  for _ in 0..8 { tab.press("enter") }
  expect tab.texts(css(".picker hgroup > *")) == ["CUG means leucine", "Word 30 of strand A"]
}

test "the focus stays on a card's arrow all the way round a strand, in either direction" {
  set_time_limit(5m)
  tab = open_page()
  tab.click("Roundabout")
  open_card(tab, "A")
  for arrow in ["Next word", "Previous word"] {
    tab.focus(arrow)
    for _ in 0..21 {
      tab.press("enter")
      expect tab.is_focused(arrow)
    }

    expect tab.texts(css(".picker p")) == ["Word 1 of strand A"]
  }
}

// ## Pressing again and again, without the pointer moving

test "pressing an arrow in one place goes all the way round a strand, and edits nothing" {
  set_time_limit(20m)
  (width, height, pointer) =
    each((1280, 720, Pointer.mouse), (390, 760, Pointer.finger), (844, 390, Pointer.finger))
  tab = open_page(size: (width, height), pointer: pointer)
  tab.press_in("One rare word", "end")
  press(tab, pointer, middle(tab.bounding_box(css(".tag", showing: "C"))))
  expect card_place(tab) == "Word 14 of strand C"
  wait(1s)
  (next, previous) =
    (middle(tab.bounding_box("Next word")), middle(tab.bounding_box("Previous word")))
  for (pixel, times, word, heading) in [
    (next, 3, 17, "CCG means proline"),
    (next, 21, 14, "CCC means proline"),
    (previous, 4, 10, "AUU means isoleucine"),
    (previous, 20, 14, "CCC means proline"),
  ] {
    for _ in 0..times { press(tab, pointer, pixel) }
    expect tab.texts(css(".picker hgroup > *")) == [heading, "Word {word} of strand C"]
  }

  expect_unedited(tab)
}

test "pressing Mutate again in the same place brings the synonyms back" {
  set_time_limit(10m)
  tab = open_page(size: (1280, 720))
  tab.click(css(".tag", showing: "A"))
  pixel = middle(tab.bounding_box("Mutate"))
  press(tab, :mouse, pixel)
  expect tab.count(css(".mutation")) == 15
  wait(700ms)
  press(tab, :mouse, pixel)
  expect tab.texts(css(".picker b")) == ["CGU", "CGG", "AGG"]
  expect tab.texts(css(".picker hgroup > *")) == ["AGG means arginine", "Word 22 of strand A"]
  expect_unedited(tab)
}

test "in any window, a card's own buttons hold still, whatever it shows, and edit nothing" {
  set_time_limit(20m)
  (pointer, seed) = (each(Pointer.all), each(0..4))
  var rng = random.stream(seed, Int(pointer))

  // The first is too short for a whole card. In any short one, a notice of no GPU would cover A.
  (width, height) = if seed == 0 { (667, 240) } else { draw_size(edit rng) }
  tab = open_page(size: (width, height), pointer: pointer, has_gpu: height < 400)
  (pixel, place) = rng.choice(uncovered_words(tab).filter(((_, said)) => said.ends_with("A")))
    else panic("some words are in sight")
  press(tab, pointer, pixel)
  wait(1s)
  buttons = css(".picker :is(header, footer) button")
  boxes = tab.bounding_boxes(buttons)
  expect boxes.all(box => 0.0 <= box.y <= F64(height) - box.height)

  // That's a press on Previous word, Next word or Mutate, and enough of them to go right round.
  var presses = List.filled(3, 0) + List.filled(33, 1) + List.filled(6, 2)
  rng.shuffle(edit presses)
  var word = (place.split(' ').list()[1].to_int() else panic("it has a number")) - 1
  var is_mutating = false
  for button in presses {
    press(tab, pointer, middle(boxes[button]))
    if button == 2 { is_mutating = not is_mutating } else { word += button * 2 - 1 }
    expect card_place(tab) == "Word {word.floor_mod(30) + 1} of strand A"
    expect tab.count(css(".picker b")) == (if is_mutating { 15 } else { 3 })
    expect tab.bounding_boxes(buttons) == boxes
  }

  expect_unedited(tab)
}
