import ./cell { either_cell }

fn straight(y: F32) -> Rope { Rope(List.filled_by(20, k => vec2(F32(k) - 10, y))) }

fn has_even_links(rope: Rope) -> Bool {
  links = if rope.is_ring { rope.knots.size } else { rope.knots.size - 1 }
  List
    .filled_by(links, k => (rope.knot(k + 1) - rope.knot(k)).length())
    .all(link => link.is_near(1, 0.05))
}

test "a rope follows a pull, but keeps its length and stays in the cell" {
  var rope = straight(0)
  for count in 0..400 {
    if count < 300 { rope.pull(19, vec2(100, 0), Cell {}) }
    rope.step(Cell {}, 0)
  }

  expect rope.knots[19].x.is_near(19, 1.5)
  expect has_even_links(rope)
}

test "a closed rope becomes a circle, with the readers' side outward" {
  curled_backward = Rope(List.filled_by(20, k => direction(F32(k) * -0.25) * 4.0))
  var rope = each(straight(0), curled_backward)
  rope.close()
  for _ in 0..300 { rope.step(Cell {}, 0) }

  expect has_even_links(rope)
  for k, knot in rope.knots {
    expect (knot - rope.center()).dot(rope.up(F32(k))).is_near(3.18, 0.1)
  }
}

test "a rope that's dragged at another pushes it along" {
  var dragged = straight(-5), other = straight(0)
  for _ in 0..300 {
    dragged.pull(10, vec2(0, 30), Cell {})
    dragged.step(Cell {}, 0)
    other.step(Cell {}, 0)
    dragged.avoid(edit other)
  }

  expect dragged.knots[10].y > 3
  expect other.knots[10].y > dragged.knots[10].y + 3.6
}

fn step_both(edit ring: Rope, edit piece: Rope, home: Cell) {
  ring.step(home, 0)
  piece.step(home, 0)
  ring.avoid(edit piece)
  ring.make_way(edit piece, home)
}

test "a ring opens to let out a rope that's shut inside it, whichever way its mouth faces" {
  home = either_cell()
  mouth = F32(each(0..4)) * tau / 4
  var ring = Rope(List.filled_by(48, k => direction(mouth + F32(k) * tau / 48) * 7.64))
  var piece = Rope(List.filled_by(5, k => vec2(F32(k) - 2, 0)))
  ring.close()
  for _ in 0..600 {
    step_both(edit ring, edit piece, home)

    // There's always room for readers to pass, so it doesn't leave through the ring's side.
    expect not ring.is_within(piece, 3.2)
  }

  expect ring.is_linked and has_even_links(ring)
  expect piece.knots.all(knot => (knot - ring.center()).length() > 11)
}

test "a rope that's folded with its readers inward closes without crossing itself" {
  var rope = Rope(List.filled_by(30, k => {
    along = F32(k) - 14.5
    vec2(along.abs() - 8, along.clamp(-1, 1))
  }))

  rope.close()
  for _ in 0..300 {
    rope.step(Cell {}, 0)
    expect rope.knots[7].y < -0.9 and rope.knots[22].y > 0.9
  }

  for k, knot in rope.knots {
    expect (knot - rope.center()).dot(rope.up(F32(k))).is_near(4.77, 0.15)
  }
}

test "a rope isn't left on the threshold of a mouth that's as wide as the cell" {
  var ring = Rope(List.filled_by(48, k => {
    along = F32(k) - 23.5
    vec2(max(along.abs() - 8.5, 0) - 18, along.clamp(-8.5, 8.5))
  }))

  var piece = Rope(List.filled_by(5, k => vec2(F32(k) - 4, 0)))
  ring.close()
  for _ in 0..300 { step_both(edit ring, edit piece, Cell {}) }

  expect ring.is_linked
}

test "a rope that's coiled past its own end unwinds and closes" {
  length = each(30, 36, 42, 48)
  var radius: F32 = each(2, 3, 4.5), angle: F32 = each(0, 1.5), knots = List<Vec2>()
  sense: F32 = each(1, -1)
  for _ in 0..length {
    knots.push(direction(angle * sense) * radius)
    angle += 1 / radius
    radius += clearance / tau / radius
  }

  var rope = Rope(knots)
  rope.close()
  for _ in 0..900 { rope.step(Cell {}, 0) }

  expect rope.is_linked and has_even_links(rope)
  expect rope.knots.all(knot => (knot - rope.center()).length().is_near(F32(length) / tau, 0.3))
}

test "readers stay on their side of a rope when it's opened or cut" {
  turn: F32 = each(0.3, -0.3)
  var rope = Rope(List.filled_by(20, k => direction(F32(k) * turn) * 3.3))
  rope.close()
  for _ in 0..300 { rope.step(Cell {}, 0) }

  (near, far) = (rope.up(4), rope.up(15))
  rope.open()
  piece = rope.cut(10)
  expect rope.up(4) == near and piece.up(5) == far
}

test "a cut falls in the gap on the pointer's side of a word" {
  rope = straight(0)
  expect [vec2(-0.3, 1), vec2(0.3, -1)].map(at => rope.gap_beside(10, at)) == [10, 11]
}
