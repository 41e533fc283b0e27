// These drag a strand as a person does: the pointer moves at a hand's speed, and then rests.
import shading { Vec2 }
import ./edits
import ./motion/cell { step_toward, ticks_a_second }
import ./world { Grip, Spot, World }

// Where the knob is drawn, a word's length before the strand's start.
fn knob(world: World, track: Size) -> Vec2 {
  knots = world.tracks[track].rope.knots
  knots[1].mix(knots[0], 2)
}

// Takes one strand by its end, and moves the pointer till it's on another's knob.
fn drag_to_knob(edit world: World, front: Size, back: Size, speed: F32) -> Grip {
  spot = Spot { track: front, word: world.tracks[front].strand.words.size - 1 }
  var held = Grip { spot, goal: world.position(spot) }
  for _ in 0..20 * ticks_a_second {
    aim = knob(world, back)
    held.goal = step_toward(held.goal, aim, speed)
    world.grip = held
    world.step()
    if held.goal == aim { return held }
  }

  panic("the pointer never caught the knob")
}

test "a cut is mended by a drop on the knob, even if the pointer has rested there" {
  var world = World(:rare_word)
  edits.cut(edit world, Spot { track: 0, word: 10 })
  world.run(2)
  held = drag_to_knob(edit world, 0, 2, speed: 20)
  world.run(2)
  expect edits.partner(world, held) == some(2)
}
