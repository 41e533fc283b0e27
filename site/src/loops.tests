// Every loop that a student makes has to close, wherever the other strands lie.
import shading { Vec2 }
import ./edits
import ./lessons { Lesson }
import ./motion/cell { Cell, angle_between, ticks_a_second }
import ./motion/rope { Rope }
import ./world { Spot, World }

// ## What it is to be closed

// Its ends have met, its readers are on the outside, and no strand crosses it or lies inside it.
fn is_closed(world: World, index: Size) -> Bool {
  ring = world.tracks[index].rope
  for k, knot in ring.knots {
    is_stretched = (ring.knots[(k + 1) % ring.knots.size] - knot).length() > 1.5
    if is_stretched or winds_round(ring, knot + ring.up(F32(k))) { return false }
  }

  for other, lane in world.tracks {
    if other != index and lane.rope.knots.any(knot => is_on_or_in(ring, knot)) { return false }
  }

  ring.is_linked
}

// Knots are a unit apart, so a rope can't cross another without one of them coming this near.
fn is_on_or_in(ring: Rope, at: Vec2) -> Bool {
  ring.knots.any(knot => (knot - at).length() < 1.5) or winds_round(ring, at)
}

fn winds_round(ring: Rope, at: Vec2) -> Bool {
  var angle: F32 = 0
  for k, knot in ring.knots {
    angle += angle_between(knot - at, ring.knots[(k + 1) % ring.knots.size] - at)
  }

  angle.abs() > 3
}

// Each strand's name and length, which is in parentheses if it's a closed loop.
fn describe(world: World) -> Text {
  described = List.filled_by(world.tracks.size, index => {
    (name, length) = (world.tracks[index].name, world.tracks[index].strand.words.size)
    if is_closed(world, index) { "{name}({length})" } else { "{name}{length}" }
  })

  described.join(" ")
}

// ## Particular sessions

// "B" loops strand B, and "B10" cuts it before its tenth word.
fn play(lesson: Lesson, home: Cell, moves: Str, pause: Int = 2) -> World {
  var world = World(lesson, home)
  for count, move in moves.split(' ').list() {
    if count > 0 { world.run(pause) }
    track = world.tracks.find_where(lane => lane.name == move[..1]) else panic("no such strand")
    match move[1..].to_int() {
      some(word) => edits.cut(edit world, Spot { track, word: word - 1 })
      none => edits.join(edit world, track, track)
    }
  }

  world
}

test "a loop beside a cut strand closes, however long after the cut it's made" {
  set_time_limit(5m)
  home = Cell { is_upright: each(false, true) }
  var world = play(:rush_hour, home, "B10 A", pause: each(3, 1, 5, 10, 20))
  world.run(20)
  expect describe(world) == "A(24) B9 C24 D19"
}

test "loops close after several cuts and loops" {
  set_time_limit(5m)
  (lesson, moves, expected) = each(
    (Lesson.roundabout, "C C15 A B8", "A(21) B7 C21 D14"),
    (Lesson.rush_hour, "A15 C C5 B", "A14 B(28) C24 D10"),
    (Lesson.rare_word, "A23 B B4 B B7 A", "A(22) B30 C8"),
    (Lesson.roundabout, "C C10 C16 B A", "A(21) B(21) C15 D6"),
  )
  var world = play(lesson, Cell { is_upright: each(false, true) }, moves)
  world.run(18)  // A loop may have been made one move before the last.
  expect describe(world) == expected
}

test "most readers go round again on a loop that had to make room" {
  set_time_limit(5m)
  var world = play(:roundabout, Cell {}, "C C15 A B8"), finished = 0, lapped = 0
  for _ in 0..300 * ticks_a_second {
    (leader, total) = (world.tracks[0].strand.readers.first()?.id, world.tracks[0].tally.total)
    world.step()
    if world.tracks[0].tally.total == total { continue }
    finished += 1
    if world.tracks[0].strand.readers.last()?.id == leader { lapped += 1 }
  }

  expect lapped * 4 > finished * 3 and finished >= 8 * 5
}
