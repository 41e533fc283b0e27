// These open the page with a GPU. The world is the same on every run, so a test makes a twin of it
// to learn where each thing should be, and then looks for it in the picture.
import shading { vec2 }
import test_tabs { css, wait }
import ./page_tests/helpers { look, open_page, shows }
import ./world { World }

with test_tabs

test "choosing a lesson shows its hint and its strands" {
  set_time_limit(3m)
  tab = open_page()
  tab.click("Roundabout")
  look(tab)
  expect tab.has_text(css(".hint"), "Nine readers")
  expect shows(tab, World(:roundabout).tracks[2].rope.knots[0] - vec2(0, 0.29), 0xff80b8)
}

test "a student's swaps, cuts and loops can be got back, whatever cleared them" {
  set_time_limit(20m)
  tab = open_page()
  tab.set_frame_rate(5)
  for (edit_label, expected) in [
    ("CGU", "GGC means glycine"), ("Cut before it", "C"), ("Make a loop", "Open the loop"),
  ] {
    tab.click(css(".tag", showing: "A"))
    tab.click(if edit_label == "CGU" { css(".synonym b", text: "CGU") } else { edit_label })
    for key in ["r", "right", "end"] {
      tab.press_in("One rare word", key)
      tab.click("Undo")
      tab.click(css(".tag", showing: "A"))
      expect tab.is_visible(expected) and tab.has_text(css(".hint"), "A and B spell")
      tab.press("escape")
    }

    tab.click("Start over")
    wait(15s)
  }

  // There's nothing to get back from a lesson that's as it was given.
  tab.click("Rivals")
  expect tab.count(css(".toast")) == 0
}

test "no run of clicks and keys makes the page panic" {
  set_time_limit(20m)
  tab = open_page()
  tab.run_random_steps(60)
  expect tab.is_visible(css("canvas"))
}
