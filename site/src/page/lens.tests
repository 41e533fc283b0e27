test "bars of the usual height leave the picture as it was" {
  (window, is_upright) =
    each((vec2(800, 560), false), (vec2(720, 360), false), (vec2(390, 800), true))
  fitted = Lens.fit(window, Cell { is_upright })
  expect fitted.clear_of(Bars { top: 92, bottom: 56 }, Cell { is_upright }) == fitted
}

test "tall bars hide no word, wherever it lies in the cell" {
  (window, home) = each((vec2(720, 360), Cell {}), (vec2(360, 700), Cell { is_upright: true }))
  bars = Bars { top: each(60, 130, 200), bottom: each(40, 70) }
  cleared = Lens.fit(window, home).clear_of(bars, home)
  farthest = home.confine(vec2(0, 99), rope.margin) + vec2(0, 0.45)
  expect cleared.to_pixel(farthest * -1.0).y > bars.top
  expect cleared.to_pixel(farthest).y < window.y - bars.bottom
}
