// Every loop that a student makes has to close, wherever the other strands lie.
import random { Rng }
import shading { Vec2, direction }
import ./edits
import ./lessons { Lesson }
import ./motion/cell { Cell, angle_between, either_cell, ticks_a_second }
import ./motion/ribosome { full_radius, middle_height }
import ./motion/rope { Rope }
import ./plan { plan_of }
import ./world { Deed, Play, Spot, World, act, step_ropes }

// ## What it is to be closed

// Its ends have met, its readers are on the outside, and no strand crosses it or lies inside it.
fn is_closed(world: World, index: Size) -> Bool {
  ring = world.tracks[index].rope
  for k, knot in ring.knots {
    is_stretched = (ring.knots[(k + 1) % ring.knots.size] - knot).length() > 1.5
    if is_stretched or winds_round(ring, knot + ring.up(F32(k))) { return false }
  }

  for other, track in world.tracks {
    if other != index and track.rope.knots.any(knot => is_on_or_in(ring, knot)) { return false }
  }

  ring.is_linked
}

// Knots are a unit apart, so a rope can't cross another without one of them coming this near.
fn is_on_or_in(ring: Rope, at: Vec2) -> Bool {
  ring.knots.any(knot => (knot - at).length() < 1.5) or winds_round(ring, at)
}

fn winds_round(ring: Rope, at: Vec2) -> Bool {
  var angle: F32 = 0
  for k, knot in ring.knots {
    angle += angle_between(knot - at, ring.knots[(k + 1) % ring.knots.size] - at)
  }

  angle.abs() > 3
}

// Each strand's name and length, which is in parentheses if it's a closed loop.
pub fn describe(world: World) -> Text {
  described = List.filled_by(world.tracks.size, index => {
    (name, length) = (world.tracks[index].name, world.tracks[index].strand.words.size)
    if is_closed(world, index) { "{name}({length})" } else { "{name}{length}" }
  })

  described.join(" ")
}

// ## Particular sessions

// "B" loops strand B, and "B10" cuts it before its tenth word.
fn play(lesson: Lesson, home: Cell, moves: Str, pause: Int = 2) -> World {
  var world = World(lesson, home)
  for count, move in moves.split(' ').list() {
    if count > 0 { world.run(pause) }
    track = world.tracks.find_where(other => other.name == move[..1]) else panic("no such strand")
    match move[1..].to_int() {
      some(word) => edits.cut(edit world, Spot { track, word: word - 1 })
      none => edits.join(edit world, track, track)
    }
  }

  world
}

test "a loop beside a cut strand closes, however long after the cut it's made" {
  set_time_limit(5m)
  home = either_cell()
  var world = play(:rush_hour, home, "B10 A", pause: each(3, 1, 5, 10, 20))
  world.run(20)
  expect describe(world) == "A(24) B9 C24 D19"
}

test "loops close after several cuts and loops" {
  set_time_limit(5m)
  (lesson, moves, expected) = each(
    (Lesson.roundabout, "C C15 A B8", "A(21) B7 C21 D14"),
    (Lesson.rush_hour, "A15 C C5 B", "A14 B(28) C24 D10"),
    (Lesson.rare_word, "A23 B B4 B B7 A", "A(22) B30 C8"),
    (Lesson.roundabout, "C C10 C16 B A", "A(21) B(21) C15 D6"),
  )
  var world = play(lesson, either_cell(), moves)
  world.run(18)  // A loop may have been made one move before the last.
  expect describe(world) == expected
}

test "most readers go round again on a loop that had to make room" {
  set_time_limit(5m)
  var world = play(:roundabout, Cell {}, "C C15 A B8"), finished = 0, lapped = 0
  for _ in 0..300 * ticks_a_second {
    (leader, total) = (world.tracks[0].strand.readers.first()?.id, world.tracks[0].tally.total)
    world.step()
    if world.tracks[0].tally.total == total { continue }
    finished += 1
    if world.tracks[0].strand.readers.last()?.id == leader { lapped += 1 }
  }

  expect lapped * 4 > finished * 3 and finished > 7 * 5
}

test "readers are only squeezed a little, and none is lost, while loops make room" {
  set_time_limit(5m)
  (lesson, moves) = each(
    (Lesson.rush_hour, "B10 A"),
    (Lesson.rush_hour, "C4 B"),
    (Lesson.rush_hour, "A15 C C5 B"),
    (Lesson.rare_word, "B A"),
  )
  var world = play(lesson, either_cell(), moves)
  for _ in 0..10 * ticks_a_second {
    before = world.tracks.map(track => track.strand.readers.size + track.tally.total)
    world.step()
    expect world.ribosomes.all(body => body.radius > 1.25)
    for index, track in world.tracks {
      expect track.strand.readers.size + track.tally.total >= before[index]
    }
  }
}

// ## Every session

pub fn all_closed(world: World) -> Bool {
  for index, track in world.tracks {
    if track.strand.is_loop and not is_closed(world, index) { return false }
  }

  true
}

// The radius that's left for two readers in a queue, at the rope's worst bend.
pub fn tightest_seat(rope: Rope) -> F32 {
  seats = List.filled_by(rope.knots.size, k => rope.knots[k] + rope.up(F32(k)) * middle_height)
  List.filled_by(seats.size - 3, k => (seats[k + 3] - seats[k]).length() / 2).min() else full_radius
}

// The farthest that a word moved in one step, and the least room that a reader could have had.
data Strain { stride: F32 = 0, radius: F32 = full_radius }

// Runs until every loop has been closed for a second.
fn expect_closing(edit world: World) -> ignorable Strain {
  var closed_for = 0, worst = Strain {}
  for _ in 0..20 * ticks_a_second {
    before = world.tracks.flat_map(track => track.rope.knots)
    step_ropes(edit world)
    for k, knot in world.tracks.flat_map(track => track.rope.knots) {
      worst.stride = max(worst.stride, (knot - before[k]).length())
    }

    for track in world.tracks { worst.radius = min(worst.radius, tightest_seat(track.rope)) }
    closed_for = if all_closed(world) { closed_for + 1 } else { 0 }
    if closed_for == ticks_a_second { break }
  }

  expect all_closed(world)
  worst
}

test "any loop glides shut after any one cut, with room for its readers" {
  set_time_limit(10m)
  home = either_cell()
  var ways = 0
  for lesson in Lesson.all {
    begun = World(lesson, home)
    for index, track in begun.tracks {
      for word in 0..track.strand.words.size {
        var after_cut = copy begun
        edits.cut(edit after_cut, Spot { track: index, word }) catch edits.Refusal(_) { continue }
        for _ in 0..3 * ticks_a_second { step_ropes(edit after_cut) }
        for looped in 0..after_cut.tracks.size {
          var world = copy after_cut
          edits.join(edit world, looped, looped) catch edits.Refusal(_) { continue }
          worst = expect_closing(edit world)
          expect worst.stride < 0.5 and worst.radius > 1.15
          ways += 1
        }
      }
    }
  }

  expect ways == 544
}

fn loop_if_long_enough(edit world: World, index: Size) {
  if world.tracks[index].strand.words.size >= 12 { edits.join(edit world, index, index) }
}

test "every loop closes, whatever was cut, joined, looped or dragged before" (
  lesson: Lesson,
  home: Cell,
  seed: u64,
) {
  set_time_limit(10m)
  var world = World(lesson, home), rng = random.new(seed)
  deeds = Deed.all.filter(deed => deed != :mutating)  // A mutation moves no rope.
  for _ in 0..8 {
    (track, word, choice) = (u8(rng.below(256)), u8(rng.below(256)), u8(rng.below(256)))
    deed = deeds[rng.below(deeds.size)]
    act(edit world, Play { deed, track, word, choice }) catch edits.Refusal(_) { continue }
    if deed == :dragging { world.run(1) }
    world.grip = none
    for _ in 0..rng.below(3) * ticks_a_second { step_ropes(edit world) }
  }

  loop_if_long_enough(edit world, rng.below(world.tracks.size))
  expect_closing(edit world)
}

// An arc that starts anywhere, and is turned back by the membrane. It may well cross other ropes.
fn stray_rope(length: Size, home: Cell, edit rng: Rng) -> Rope {
  bend = direction(F32(rng.float()) * 0.3 - 0.15)
  var knots: List<Vec2> = [home.random_point(edit rng, 6)], way = direction(F32(rng.float()) * 6.3)
  for last in 0..length - 1 {
    way = (home.confine(knots[last] + way.rotate(bend) * 4.0, 4) - knots[last]).normalize_or_zero()
    knots.push(knots[last] + way)
  }

  Rope(knots)
}

test "loops of any length close in a full cell, however its strands are strewn or tangled" (
  home: Cell,
  seed: u64,
) {
  set_time_limit(10m)
  var world = World(:rush_hour, home), rng = random.new(seed)
  edits.cut(edit world, Spot { track: 1, word: 3 + rng.below(22) })
  edits.join(edit world, 0, 1)
  for _ in 0..rng.below(8) {
    spot = Spot { track: 1 + rng.below(world.tracks.size - 1), word: 3 + rng.below(12) }
    edits.cut(edit world, spot) catch edits.Refusal(_) { continue }
  }

  for edit track in world.tracks {
    track.rope = stray_rope(track.rope.knots.size, home, edit rng)
  }

  for index in 0..world.tracks.size {
    if index == 0 or rng.chance(0.5) { loop_if_long_enough(edit world, index) }
  }

  expect_closing(edit world)
}

// But for the first three, these were the slowest of some 10,000 lessons that were drawn at random.
test "loops that a student makes in a teacher's fullest lessons close too" {
  set_time_limit(5m)
  (strands, is_upright) = each(
    ("48 48", false),
    ("(48) 48", true),
    ("12 12 12 12 12 12 12 12", false),
    ("3 7 3 3 26 44 7 3", false),
    ("3 13 3 24 48 5", false),
    ("48 3 8 14 3 5 (12) 3", false),
    ("(28) 14 27 27", false),
    ("6 (13) (48) 14 14", true),
    ("40 (25) (31)", true),
  )
  var world = World.planned(plan_of(strands), Cell { is_upright })
  for index in 0..world.tracks.size { loop_if_long_enough(edit world, index) }
  worst = expect_closing(edit world)
  expect worst.radius > 0.5
}
