// A student cuts, loops, drags and joins strands, with the pointer or the keyboard.
import shading { Vec2 }
import test_tabs { BrowserTab, css, wait }
import ../edits
import ../world { Spot, World }
import ./helpers {
  bead_shows, card_place, click_at, look, open_card, open_page, point_at, shows, word_at,
}

with test_tabs

// ## Cutting and looping

test "the scissors show where they'll cut, cut there, and say why when they can't" {
  set_time_limit(3m)
  tab = open_page()
  rope = World(:rare_word).tracks[1].rope
  tab.click("Cut")
  click_at(tab, rope.point(1))
  expect tab.has_text(css(".toast"), "too near the end")
  point_at(tab, rope.point(9.3))
  look(tab)
  expect shows(tab, rope.point(9.5) - rope.up(9.5) * 1.3, 0xffffff)
  click_at(tab, rope.point(9.3))
  expect word_at(tab, rope.point(9)) == "Word 10 of strand B"
  expect word_at(tab, rope.point(10)) == "Word 1 of strand C"

  // The beads that the cut took off the chains are still there, about to crumble.
  var twin = World(:rare_word)
  edits.cut(edit twin, Spot { track: 1, word: 10 })
  look(tab)
  expect twin.crumbs.count(crumb => bead_shows(tab, crumb.link)) >= 20
}

test "a right click with the scissors cuts nothing" {
  set_time_limit(3m)
  tab = open_page()
  tab.click("Cut")
  point_at(tab, World(:rare_word).tracks[0].rope.point(9.4))
  tab.right_click(css("canvas"))
  expect tab.texts(css(".tag b")) == ["A", "B"]
}

test "with any tool, a right click leaves the page as it was, and the next tap works" {
  set_time_limit(3m)
  tab = open_page()
  for tool in ["Swap", "Cut", "Loop"] {
    tab.click(tool)
    at = World(:rare_word).tracks[0].rope.point(14.4)
    point_at(tab, at)
    before = tab.screen()
    tab.right_click(css("canvas"))
    expect tab.screen() == before
    tab.click("Swap")
    click_at(tab, at)
    expect tab.is_visible("Word 15 of strand A") and tab.is_visible("Make a loop")
    tab.press("escape")
  }
}

test "the loop tool closes a strand, and a word's card opens it again" {
  set_time_limit(3m)
  tab = open_page()
  knot = World(:rare_word).tracks[0].rope.knots[5]
  tab.press("l")
  click_at(tab, knot)
  tab.press("s")
  click_at(tab, knot)
  tab.click("Open the loop")
  click_at(tab, knot)
  expect tab.is_visible("Make a loop")
}

test "a card says why it can't loop a short strand, or cut a ninth" {
  set_time_limit(10m)
  tab = open_page(size: (1280, 720))
  for (strand, button) in [("A", "Cut before it"), ("C", "Make a loop")] {
    open_card(tab, strand)
    tab.click(button)
  }

  expect tab.is_visible("A strand needs twelve words to bend into a loop.")
  tab.click("Make a lesson")
  expect tab.value("Strand C") == "AGG CUG CCG GGC AUC AGC CCG CGU CUG"
  expect not tab.is_checked("C is a loop")
  for name in ["D", "E", "F", "G", "H"] {
    tab.click("Add a strand")
    tab.paste("Strand {name}", "GGC CUG AGC")
  }

  tab.click("Start")
  open_card(tab, "B")
  for _ in 0..9 { tab.click("Next word") }
  expect card_place(tab) == "Word 10 of strand B"
  tab.click("Cut before it")
  expect tab.is_visible("The cell only has room for eight strands. Join two of them first.")
  expect tab.count(css(".tag")) == 8
}

// ## Dragging and joining

fn drag(tab: BrowserTab, from: Vec2, to: Vec2) {
  point_at(tab, from)
  tab.pointer_down()
  point_at(tab, to)
  tab.pointer_up()
}

test "dropping a strand's end on another's start joins them" {
  set_time_limit(3m)
  tab = open_page()
  rope = World(:rare_word).tracks[0].rope
  click_at(tab, rope.point(10))
  tab.click("Cut before it")
  expect word_at(tab, rope.point(12)) == "Word 3 of strand C"
  drag(tab, rope.point(9), rope.point(11))
  expect word_at(tab, rope.point(12)) == "Word 13 of strand A"
}

test "a three-word piece joins the start that it's dropped on, and nothing joins a loop" {
  set_time_limit(3m)
  tab = open_page()
  rope = World(:rare_word).tracks[0].rope
  tab.click("Cut")
  for gap in [11.4, 14.4] { click_at(tab, rope.point(F32(gap))) }
  drag(tab, rope.point(14), rope.point(15))
  expect word_at(tab, rope.point(16)) == "Word 5 of strand C"

  tab.click("Loop")
  click_at(tab, rope.point(20))
  drag(tab, rope.point(11), rope.point(12))
  expect word_at(tab, rope.point(16)) == "Word 5 of strand C"
  expect tab.count(css(".toast")) == 0
}

test "from a strand's tag, the arrow keys drag its end, and only Enter joins it to a start" {
  set_time_limit(3m)
  tab = open_page()
  tab.click("Cut")
  click_at(tab, World(:rare_word).tracks[0].rope.point(9.4))
  tab.set_frame_rate(15)
  tab.click("Pause")
  wait(2s)
  tag = css(".tag", showing: "A")
  for giving_up in ["escape", "tab"] {
    tab.focus(tag)
    for key in ["right", "up", "up", giving_up] { tab.press(key) }
    tab.press_in(tag, "enter")
    expect tab.texts(css(".tag b")) == ["A", "B", "C"] and tab.is_visible(css(".picker"))
    tab.press("escape")
  }

  tab.focus(tag)
  for key in ["right", "up", "up"] { tab.press(key) }
  wait(1s)
  tab.press("enter")
  expect tab.texts(css(".tag b")) == ["A", "B"] and not tab.is_visible(css(".picker"))
  tab.press("enter")
  expect tab.is_visible("Word 22 of strand A")
}

test "each arrow key drags a strand its own way" {
  set_time_limit(3m)
  tab = open_page()
  tab.set_frame_rate(15)
  tab.click("Pause")
  tag = css(".tag", showing: "A")
  for (key, across, down) in [
    ("right", 1.0, 0.0), ("left", -1.0, 0.0), ("down", 0.0, 1.0), ("up", 0.0, -1.0),
  ] {
    before = tab.bounding_box(tag)
    for _ in 0..6 { tab.press_in(tag, key) }
    wait(2s)
    tab.press("escape")
    after = tab.bounding_box(tag)
    expect (after.x - before.x) * across + (after.y - before.y) * down > 10.0
  }
}
