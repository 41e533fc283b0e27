fn straight(y: F32) -> Rope { Rope(List.filled_by(20, k => vec2(F32(k) - 10, y))) }

fn has_even_links(rope: Rope) -> Bool {
  links = if rope.is_ring { rope.knots.size } else { rope.knots.size - 1 }
  List
    .filled_by(links, k => (rope.knot(k + 1) - rope.knot(k)).length())
    .all(link => link.is_near(1, 0.05))
}

test "a rope follows a pull, but keeps its length and stays in the cell" {
  var rope = straight(0)
  for count in 0..400 {
    if count < 300 { rope.pull(19, vec2(100, 0), Cell {}) }
    rope.step(Cell {}, 0)
  }

  expect rope.knots[19].x.is_near(19, 1.5)
  expect has_even_links(rope)
}

test "a closed rope becomes a circle, with the readers' side outward" {
  curled_backward = Rope(List.filled_by(20, k => direction(F32(k) * -0.25) * 4.0))
  var rope = each(straight(0), curled_backward)
  rope.close()
  for _ in 0..300 { rope.step(Cell {}, 0) }

  expect has_even_links(rope)
  for k, knot in rope.knots {
    expect (knot - rope.center()).dot(rope.up(F32(k))).is_near(3.18, 0.1)
  }
}

test "a rope that's dragged at another pushes it along" {
  var dragged = straight(-5), other = straight(0)
  for _ in 0..300 {
    dragged.pull(10, vec2(0, 30), Cell {})
    dragged.step(Cell {}, 0)
    other.step(Cell {}, 0)
    dragged.avoid(edit other)
  }

  expect dragged.knots[10].y > 3
  expect other.knots[10].y > dragged.knots[10].y + 3.6
}
