import random
import ../edits
import ../lessons { Lesson }
import ../motion/cell { Cell }
import ../world { Spot, World, step_ropes }

fn distance(rope: Rope, at: Vec2) -> F32 {
  points = List.filled_by(rope.knots.size * 2 - 1, half => rope.point(F32(half) / 2))
  points.map(point => (point - at).length()).min() else panic("a rope has knots")
}

test "tags stay apart and in the window, and each is plainly its own strand's" (
  lesson: Lesson,
  home: Cell,
  seed: u64,
) {
  set_time_limit(5m)
  (window, size) = if home.is_upright {
    (vec2(390, 800), vec2(62, 20))
  } else {
    (vec2(1100, 700), vec2(126, 24))
  }

  fitted = Lens.fit(window, home)
  var world = World(lesson, home), rng = random.new(seed)
  for _ in 0..12 {
    track = rng.below(world.tracks.size)
    word = rng.below(world.tracks[track].strand.words.size)
    if rng.chance(0.7) {
      edits.cut(edit world, Spot { track, word }) catch edits.Refusal(_) { continue }
    } else {
      edits.join(edit world, track, track) catch edits.Refusal(_) { continue }
    }

    for _ in 0..rng.below(3) * 60 { step_ropes(edit world) }
    ropes = world.tracks.map(lane => lane.rope)
    places = arrange(ropes, fitted, size)
    for own, place in places {
      center = place.center()
      expect places[..own].all(
        other => (other.center() - center).over(size).max_abs_component() > 0.999
      )
      expect (center * 2.0 - window).over(window - size).max_abs_component() <= 1

      at = fitted.to_cell(center)
      expect ropes.all(other => distance(other, at) >= distance(ropes[own], at))
    }
  }
}
