// Readers shrink rather than overlap, so what matters is how far they shrink. A reader's full
// radius is 1.6, and two that are nose to tail on a straight strand have 1.5.
import ./edits
import ./lessons { Lesson }
import ./motion/cell { Cell, ticks_a_second }
import ./world { Spot, World }

fn smallest_radius(world: World) -> F32 {
  world.ribosomes.map(body => body.radius).min() else panic("a cell has readers")
}

// The smallest that any reader gets, from now until this many steps have passed.
fn run_watching(edit world: World, steps: Int) -> F32 {
  var least = smallest_radius(world)
  for _ in 0..steps {
    world.step()
    least = min(least, smallest_radius(world))
  }

  least
}

test "readers are only squeezed a little when a loop is cut, wherever and however soon" {
  set_time_limit(10m)
  home = Cell { is_upright: each(false, true) }
  steps_closing = each(0, 5, 90, 400)
  for lesson in Lesson.all {
    begun = World(lesson, home)
    for track, lane in begun.tracks {
      var looped = copy begun
      edits.join(edit looped, track, track)
      for _ in 0..steps_closing { looped.step() }
      for word in 0..lane.strand.words.size {
        var world = copy looped
        edits.cut(edit world, Spot { track, word })
        expect run_watching(edit world, 2 * ticks_a_second) > 1.1
      }
    }
  }
}
