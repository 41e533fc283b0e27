// Each strand's tag says how its traffic is flowing, and keeps clear of the others.
import shading { vec2 }
import test_tabs { css, wait }
import ../track
import ../world { World }
import ./helpers { address_of, census, click_at, expect_tags_apart, fitted, open_page }

with test_tabs

test "the tags show the jam, and show it gone once the rare word has been swapped" {
  set_time_limit(5m)
  tab = open_page()
  twin = World(:rare_word)
  expect twin.tracks.map(track => track.tally.total) == [1, 3]
  expect tab.texts(css(".tag > *")) == ["A", "3/min", "7 stuck", "B", "9/min"]
  expect tab.texts(css(".total")) == ["12 chains a minute"]
  tab.click(css(".tag b", text: "A"))
  expect tab.is_visible("AGG means arginine")
  tab.click(css(".synonym b", text: "CGU"))
  tab.set_frame_rate(15)
  tab.click("Pause")
  tab.click("Fast forward")
  wait(20s)
  expect tab.texts(css(".rate")).count(rate => (rate.cut('/').0.to_int() else 0) >= 8) == 2
  expect tab.count(css(".stuck")) == 0
  tab.click("Start over")
  expect tab.is_visible("7 stuck")
}

test "a line joins each tag to its own strand" {
  set_time_limit(3m)
  tab = open_page()
  (tags, stems) = (tab.bounding_boxes(css(".tag")), tab.bounding_boxes(css(".stems line")))
  for index, track in World(:rare_word).tracks {
    (tag, stem) = (tags[index], stems[index])
    word_edge = fitted.to_pixel(track.rope.point(2.5) + vec2(0, 0.45)).to_f64()
    expect stem.x.is_near(word_edge.x, 12.0) and stem.y.is_near(word_edge.y, 2.0)
    expect (stem.y + stem.height).is_near(tag.y, 2.0) and tag.x < stem.x < tag.x + tag.width
  }
}

test "no tag covers another, even on short pieces that are still end to end" {
  set_time_limit(3m)
  tab = open_page()
  rope = World(:rare_word).tracks[0].rope
  tab.click("Cut")
  for piece in 1..=6 { click_at(tab, rope.point(F32(piece * 3) - 0.6)) }
  for (width, height) in [(800, 560), (1600, 1000), (720, 360), (390, 800)] {
    tab.resize(width, height)
    wait(50ms)
    expect_tags_apart(tab, 8)
  }
}

test "a minute after a loop is made beside a cut strand, the four tags are apart" {
  set_time_limit(5m)
  tab = open_page()
  tab.click("Rush hour")
  click_at(tab, World(:rush_hour).tracks[1].rope.knots[9])
  tab.click("Cut before it")
  tab.set_frame_rate(15)
  tab.click("Pause")
  wait(3s)
  tab.click("Pause")
  tab.click(css(".tag b", text: "A"))
  tab.click("Make a loop")
  tab.click("Pause")
  tab.click("Fast forward")
  wait(15s)
  expect_tags_apart(tab, 4)

  // A's tag is inside its ring, and so needs no line.
  expect tab.count(css(".stems line")) == 3
}

test "in the fullest lessons, no tag covers another" {
  set_time_limit(10m)
  tab = open_page(size: each((800, 560), (390, 800)))
  tab.set_frame_rate(15)
  tab.click("Fast forward")
  for (strands, count) in [("(12) ".repeat(8).trim(), 8), ("(48) (48)", 2), ("(48) 48", 2)] {
    tab.visit(address_of(strands))
    tab.click("Pause")
    wait(3s)
    tab.click("Pause")
    expect_tags_apart(tab, count)
    expect census(tab).sum() == 648
  }
}
