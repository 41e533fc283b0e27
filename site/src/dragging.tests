// These drag a strand as a person does: the pointer moves at a hand's speed, and then rests.
import shading { Vec2 }
import ./edits
import ./lessons { Lesson }
import ./motion/cell { either_cell, step_toward, ticks_a_second }
import ./world { Grip, Spot, World, end_of }

// Where the knob is drawn, a word's length before the strand's start.
fn knob(world: World, track: Size) -> Vec2 {
  knots = world.tracks[track].rope.knots
  knots[1].mix(knots[0], 2)
}

// Takes one strand by its end, and moves the pointer till it's on another's knob.
fn drag_to_knob(edit world: World, front: Size, back: Size, speed: F32) -> Grip {
  spot = end_of(world, front)
  var held = Grip { spot, goal: world.position(spot) }
  for _ in 0..20 * ticks_a_second {
    aim = knob(world, back)
    held.goal = step_toward(held.goal, aim, speed)
    world.grip = held
    world.step()
    if held.goal == aim { return held }
  }

  panic("the pointer never caught the knob")
}

test "a cut is mended by a drop on the knob, even if the pointer has rested there" {
  var world = World(:rare_word)
  edits.cut(edit world, Spot { track: 0, word: 10 })
  world.run(2)
  held = drag_to_knob(edit world, 0, 2, speed: 20)
  world.run(2)
  expect edits.partner(world, held) == some(2)
}

// Whether the end arrives within four seconds. On its way, its strand's body may shove the knob
// from under the pointer, and that doesn't count.
fn wait_for_offer(edit world: World, held: Grip, back: Size) -> Bool {
  for _ in 0..4 * ticks_a_second {
    if edits.partner(world, held) == some(back) {
      return (knob(world, back) - held.goal).length() < 1
    }

    world.step()
  }

  false
}

test "a join that's offered with the pointer on the knob stays on offer for long enough to drop" {
  set_time_limit(10m)
  home = either_cell()
  speed: F32 = each(6, 20)
  var offers = 0
  for lesson in Lesson.all {
    for word in [3, 10, 17] {
      var pieces = World(lesson, home)
      edits.cut(edit pieces, Spot { track: 0, word })
      pieces.run(2)
      for front in 0..pieces.tracks.size {
        for back in 0..pieces.tracks.size {
          if front == back { continue }
          var world = copy pieces
          held = drag_to_knob(edit world, front, back, speed)
          if not wait_for_offer(edit world, held, back) { continue }
          offers += 1
          for _ in 0..2 * ticks_a_second {
            world.step()
            expect edits.partner(world, held) == some(back)
          }
        }
      }
    }
  }

  // There are 108 ways. In the rest, the strands get in each other's way.
  expect offers >= 40
}
