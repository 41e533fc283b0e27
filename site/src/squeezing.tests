// Readers shrink rather than overlap, so what matters is how far they shrink. A reader's full
// radius is 1.6, and two that are nose to tail on a straight strand have 1.5.
import random { Rng }
import ./edits
import ./lessons { Lesson }
import ./motion/cell { Cell, either_cell, ticks_a_second }
import ./plan { plan_of, random_strands }
import ./world { Grip, Spot, World, end_of }

fn smallest_radius(world: World) -> F32 {
  world.ribosomes.map(body => body.radius).min() else panic("a cell has readers")
}

// The smallest that any reader gets, from now until this many steps have passed.
fn run_watching(edit world: World, steps: Int) -> F32 {
  var least = smallest_radius(world)
  for _ in 0..steps {
    world.step()
    least = min(least, smallest_radius(world))
  }

  least
}

test "readers are only squeezed a little when a loop is cut, wherever and however soon" {
  set_time_limit(10m)
  home = either_cell()
  steps_closing = each(0, 5, 90, 400)
  for lesson in Lesson.all {
    begun = World(lesson, home)
    for index, track in begun.tracks {
      var looped = copy begun
      edits.join(edit looped, index, index)
      for _ in 0..steps_closing { looped.step() }
      for word in 0..track.strand.words.size {
        var world = copy looped
        edits.cut(edit world, Spot { track: index, word })
        expect run_watching(edit world, 2 * ticks_a_second) > 1.1
      }
    }
  }
}

// Holds one strand's end, with the pointer `short` of another's start, so that the ends can be as
// far apart as they ever are when they're joined.
fn grip_short_of(world: World, front: Size, back: Size, short: F32) -> Grip {
  (spot, start) = (end_of(world, front), world.tracks[back].rope.knots[0])
  Grip { spot, goal: start + (world.position(spot) - start).normalize_or_zero() * short }
}

// Drags a strand's end toward a start for up to five seconds, and drops it as soon as a join is
// offered. Returns the smallest that any reader got on the way.
fn drag_and_drop(edit world: World, front: Size, back: Size, short: F32) -> F32 {
  var least = smallest_radius(world)
  for _ in 0..5 * ticks_a_second {
    held = grip_short_of(world, front, back, short)
    if edits.partner(world, held) is some(offered) {
      edits.join(edit world, front, offered) catch edits.Refusal(_) { break }
      break
    }

    world.grip = held
    least = min(least, run_watching(edit world, 1))
  }

  world.grip = none
  least
}

test "readers are only squeezed a little when a strand is dragged to another, and joined to it" {
  set_time_limit(10m)
  home = either_cell()
  short: F32 = each(0, 2.9)
  var joins = 0
  for lesson in Lesson.all {
    for word in [3, 10, 17] {
      var pieces = World(lesson, home)
      edits.cut(edit pieces, Spot { track: 0, word })
      pieces.run(2)
      for front in 0..pieces.tracks.size {
        for back in 0..pieces.tracks.size {
          if front == back { continue }
          var world = copy pieces
          expect drag_and_drop(edit world, front, back, short) > 1
          if world.tracks.size == pieces.tracks.size { continue }
          expect run_watching(edit world, 3 * ticks_a_second) > 1
          joins += 1
        }
      }
    }
  }

  expect joins >= 60
}

// Does one thing that the page allows, and returns the smallest that any reader got meanwhile.
fn meddle(edit world: World, edit rng: Rng) -> F32 {
  track = rng.below(world.tracks.size)
  word = rng.below(world.tracks[track].strand.words.size)
  match rng.below(5) {
    0 => return drag_and_drop(edit world, track, rng.below(world.tracks.size), short: 0)
    1 => edits.join(edit world, track, track) catch edits.Refusal(_) {}
    2 => {
      world.grip = Grip { spot: Spot { track, word }, goal: world.cell.random_point(edit rng, 0) }
      least = run_watching(edit world, 2 * ticks_a_second)
      world.grip = none
      return least
    }
    else => edits.cut(edit world, Spot { track, word }) catch edits.Refusal(_) {}
  }

  smallest_radius(world)
}

test "whatever a student does, running or paused, readers aren't crushed and soon recover" (
  lesson: Lesson,
  home: Cell,
  seed: u64,
) {
  set_time_limit(10m)
  var world = World(lesson, home), rng = random.new(seed)
  for _ in 0..6 {
    expect meddle(edit world, edit rng) > 0.5
    expect run_watching(edit world, [0, 30, 90, 240][rng.below(4)]) > 0.5
  }

  expect run_watching(edit world, 6 * ticks_a_second) > 0.5
  expect smallest_radius(world) > 1
}

// Cuts some words out of the first strand, which leaves three pieces end to end.
fn cut_out(edit world: World, from: Size, length: Size) {
  edits.cut(edit world, Spot { track: 0, word: from + length })
  edits.cut(edit world, Spot { track: 0, word: from })
}

// Drops an end `short` of a start with no time to move, as when paused. Returns whether they
// joined.
fn drop_at_once(edit world: World, front: Size, back: Size, short: F32) -> Bool {
  held = grip_short_of(world, front, back, short)
  if edits.partner(world, held) != some(back) { return false }
  edits.join(edit world, front, back) catch edits.Refusal(_) { return false }
  true
}

test "readers aren't crushed by a drop across six words that have just been cut out" {
  var world = World(:rivals)
  cut_out(edit world, 4, 6)
  _ = drop_at_once(edit world, 0, 2, short: 2.9)
  expect run_watching(edit world, 2 * ticks_a_second) > 1
}

test "whatever has just been cut out of a strand, no join that's offered crushes a reader" {
  set_time_limit(10m)
  (home, steps_parting) = (either_cell(), each(0, 10, 40))
  var joins = 0
  for lesson in Lesson.all {
    begun = World(lesson, home)
    for length in 3..8 {
      for from in 3..begun.tracks[0].strand.words.size - length - 2 by 3 {
        var pieces = copy begun
        cut_out(edit pieces, from, length)
        for _ in 0..steps_parting { pieces.step() }
        for front in 0..pieces.tracks.size {
          for back in 0..pieces.tracks.size {
            var world = copy pieces
            if drop_at_once(edit world, front, back, 0)
                or drop_at_once(edit world, front, back, 2.9) {
              expect run_watching(edit world, ticks_a_second) > 0.9
              joins += 1
            }
          }
        }
      }
    }
  }

  expect joins >= 100
}

test "a large loop that's dragged at short strands doesn't crush them into each other" {
  set_time_limit(5m)
  (strands, is_upright, back) =
    each(("(48) 3 6", true, 2), ("(48) 3 6", false, 1), ("(39) 3 3 3 3 3 6", false, 3))
  var world = World.planned(plan_of(strands), Cell { is_upright })
  expect drag_and_drop(edit world, 0, back, short: 0) > 1
}

test "in a teacher's lesson too, readers aren't crushed and soon recover" (home: Cell, seed: u64) {
  set_time_limit(10m)
  var rng = random.new(seed)
  var world = World.planned(plan_of(random_strands(edit rng)), home)
  for _ in 0..3 {
    expect meddle(edit world, edit rng) > 0.5
    expect run_watching(edit world, [0, 30, 90][rng.below(3)]) > 0.5
  }

  expect run_watching(edit world, 6 * ticks_a_second) > 0.5
  expect smallest_radius(world) > 1
}
