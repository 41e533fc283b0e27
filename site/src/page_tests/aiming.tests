// A tap or a click, single or double, changes only what it was aimed at.
import random
import shading { Vec2, vec2 }
import test_tabs { BrowserTab, css, wait }
import ./helpers {
  Pointer, card_place, draw_size, expect_unedited, messages, middle, open_page, press, press_twice,
  uncovered_words, word_pixels,
}

with test_tabs

test "on a phone held sideways, a tap on a word opens its card, and a tap in that swaps it" {
  set_time_limit(10m)
  tab = open_page(size: (844, 390), pointer: :finger)
  given = messages(tab)
  press(tab, :finger, vec2(340, 272))
  wait(1s)
  expect card_place(tab) == "Word 8 of strand B"
  tab.press("escape")
  expect messages(tab) == given and given.map(letters => letters.size) == [119, 119]
  expect_unedited(tab)

  press(tab, :finger, vec2(340, 272))
  wait(1s)
  tab.tap(css(".synonym b", text: "CUC"))
  expect messages(tab) == [given[0], given[1].replace("CUG", "CUC")]
}

test "on a phone held sideways, a tap on the star doesn't swap it" {
  set_time_limit(10m)
  (width, height, pixel) = each((844, 340, vec2(480, 165)), (667, 375, vec2(400, 190)))
  tab = open_page(size: (width, height), pointer: :finger)
  press(tab, :finger, pixel)
  wait(1s)
  expect card_place(tab) == "Word 22 of strand A"
  expect_unedited(tab)
}

test "on a small upright phone, a tap on each word that no tag covers opens that word's card" {
  set_time_limit(20m)
  tab = open_page(size: each((360, 560), (320, 568)), pointer: :finger)
  words = uncovered_words(tab).filter(((_, place)) => place.ends_with("B"))
  expect words.size >= 25
  for (pixel, place) in words {
    press(tab, :finger, pixel)
    expect card_place(tab) == place
    tab.press("escape")
  }

  expect_unedited(tab)
}

test "a double click in a word's card doesn't cut the strand behind it" {
  set_time_limit(10m)
  tab = open_page(size: (1280, 720))
  tab.click("Cut")
  tab.click(css(".tag", showing: "A"))
  tab.double_click("Cut before it")
  expect messages(tab).map(letters => letters.split(' ').list().size) == [21, 30, 9]
}

test "in any window, a single or double press on a word opens its card, and edits nothing" {
  set_time_limit(20m)
  (pointer, seed) = (each(Pointer.all), each(0..6))
  var rng = random.stream(seed, Int(pointer))
  tab = open_page(size: draw_size(edit rng), pointer: pointer, has_gpu: false)
  for (pixel, place) in rng.sample(uncovered_words(tab), 6) {
    if rng.chance(0.5) { press_twice(tab, pointer, pixel) } else { press(tab, pointer, pixel) }
    wait(1s)
    expect card_place(tab) == place and tab.count(css(".synonym")) == 3
    expect tab.count(css(".picker input:not(:checked)")) == 0
    tab.press_in("Mutate", "escape")
  }

  expect_unedited(tab)
}

// Each of these goes away when it's pressed, and uncovers whatever is behind it.
type Vanishing = synonym | mutation | cut | make_loop | dismiss | cancel | start | close_help

// Returns the button's target.
fn bring_up(tab: BrowserTab, button: Vanishing, word: Vec2) -> Text {
  last_mutation = css(".mutations > :last-child > :last-child")
  match button {
    :cancel | :start => tab.press_in("Make a lesson", "enter")
    :close_help => tab.press("?")
    else => press(tab, :mouse, word)
  }

  if button is :mutation | :dismiss { tab.press_in("Mutate", "enter") }
  if button == :dismiss { tab.press_in(last_mutation, "enter") }
  match button {
    :synonym => css(".synonym", showing: "3 carriers")
    :mutation => last_mutation
    :cut => "Cut before it"
    :make_loop => "Make a loop"
    :dismiss => "Dismiss"
    :cancel => "Cancel"
    :start => "Start"
    :close_help => "Close"
  }
}

// `aim` sets up a fresh page, and returns the pixel to press.
fn expect_twice_as_once(tab: BrowserTab, pointer: Pointer, aim: fn() -> Vec2) {
  [once, twice] = [false, true].map(is_double => {
    tab.visit("/?double={is_double}")
    pixel = aim()
    wait(1s)
    if is_double { press_twice(tab, pointer, pixel) } else { press(tab, pointer, pixel) }

    // The form adds the strands' words to what's showing. The first line is the address.
    tab.press_in("Make a lesson", "enter")
    tab.screen().lines()[1..].join("\n")
  }) else panic("there were two tries")

  expect twice == once
}

test "in any window, a double press on a button that goes away does what a single one does" {
  set_time_limit(20m)
  (button, pointer) = (each(Vanishing.all), each(Pointer.all))
  var rng = random.stream(Int(button), Int(pointer))
  tab = open_page(size: draw_size(edit rng), pointer: pointer, has_gpu: false)
  (word, _) = rng.choice(uncovered_words(tab)) else panic("some words are in sight")
  expect_twice_as_once(tab, pointer, () => {
    target = bring_up(tab, button, word)
    tab.focus(target)
    middle(tab.bounding_box(target))
  })
}

test "a double click with the scissors opens a loop that's still closing, and cuts no more" {
  set_time_limit(10m)
  tab = open_page(size: (1280, 720), has_gpu: false)
  pixel = word_pixels(tab)[1][9]
  tab.click("Loop")
  press(tab, :mouse, pixel)
  tab.click("Cut")
  press_twice(tab, :mouse, pixel)
  expect messages(tab).map(letters => letters.size) == [119, 119]
}

test "with Cut or Loop, a double press on a strand or a loop does what a single one does" {
  set_time_limit(20m)
  (tool, is_loop, pointer) = (each("Cut", "Loop"), each(false, true), each(Pointer.all))
  var rng = random.stream(tool.size * 2 + Int(is_loop), Int(pointer))
  tab = open_page(size: draw_size(edit rng), pointer: pointer, has_gpu: false)
  (word, _) = rng.choice(uncovered_words(tab)) else panic("some words are in sight")
  expect_twice_as_once(tab, pointer, () => {
    if is_loop {
      tab.click("Loop")
      press(tab, pointer, word)
    }

    tab.click(tool)
    word
  })
}
