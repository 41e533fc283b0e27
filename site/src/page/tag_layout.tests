import random
import ../edits
import ../lessons { Lesson }
import ../motion/cell { Cell }
import ../world { Spot, World, step_ropes }

fn distance(rope: Rope, at: Vec2) -> F32 {
  points = List.filled_by(rope.knots.size * 2, half => rope.point(F32(half) / 2))
  points.map(point => (point - at).length()).min() else panic("a rope has knots")
}

test "tags stay apart and in the window, and each is plainly its own strand's" (
  lesson: Lesson,
  home: Cell,
  seed: u64,
) {
  set_time_limit(5m)
  _ = play_and_check(lesson, home, seed)
}

test "a tag with no room along its strand goes below the others, and keeps its line" {
  expect play_and_check(:rush_hour, Cell {}, 3326) > 0
}

// Cuts and loops at random, and returns how often a tag had no room along its strand.
fn play_and_check(lesson: Lesson, home: Cell, seed: u64) -> Int {
  (window, size) = if home.is_upright {
    (vec2(390, 800), vec2(62, 20))
  } else {
    (vec2(1100, 700), vec2(126, 24))
  }

  fitted = Lens.fit(window, home)
  var world = World(lesson, home), rng = random.new(seed), places = List<Place>(), stacked = 0
  for _ in 0..12 {
    index = rng.below(world.tracks.size)
    word = rng.below(world.tracks[index].strand.words.size)
    if rng.chance(0.7) {
      edits.cut(edit world, Spot { track: index, word }) catch edits.Refusal(_) { continue }
    } else {
      edits.join(edit world, index, index) catch edits.Refusal(_) { continue }
    }

    seconds = rng.below(3)
    for _ in 0..seconds * 60 { step_ropes(edit world) }
    ropes = world.tracks.map(track => track.rope)
    layout = Layout { ropes, home, lens: fitted, size }
    places = layout.arrange(places.map(last => last.choice))
    for own, place in places {
      center = place.center()
      expect places[..own].all(
        other => (other.center() - center).over(size).max_abs_component() > 0.999
      )
      expect (center * 2.0 - window).over(window - size).max_abs_component() <= 1

      at = fitted.to_cell(center)
      expect match place.foot {
        some(foot) => distance(ropes[own], fitted.to_cell(foot)) < 0.8
        none => ropes[own].is_linked and (at - ropes[own].center()).length() < 0.01
      }

      // Pieces that are still end to end may have only their lines to tell their tags apart. So may
      // one whose every place is taken.
      choices = List.filled_by(2 * ropes[own].knots.size, choice => layout.place(own, choice))
      if choices.all(choice => not choice.is_clear_of(places[..own])) {
        stacked += 1
        continue
      }

      expect seconds == 0 or ropes.all(other => distance(other, at) >= distance(ropes[own], at))
    }
  }

  stacked
}

test "eight crowded tags seldom change places in a minute" {
  set_time_limit(5m)
  var world = World(:rush_hour), hops = 0, before = List<Place>()
  for word in [20, 15, 10, 6, 3] { edits.cut(edit world, Spot { track: 1, word }) }
  world.run(5)
  fitted = Lens.fit(vec2(800, 560), Cell {})
  for _ in 0..60 * 60 {
    step_ropes(edit world)
    ropes = world.tracks.map(track => track.rope)
    layout = Layout { ropes, home: Cell {}, lens: fitted, size: vec2(108, 20) }
    places = layout.arrange(before.map(last => last.choice))
    for own, last in before {
      if (places[own].center() - last.center()).length() > 3 { hops += 1 }
    }

    before = places
  }

  expect hops <= 12
}

test "a tag sits inside its loop or under its strand's start, and goes back there when it can" {
  var world = World(:rare_word)
  edits.join(edit world, 0, 0)
  world.run(10)
  (fitted, size) = (Lens.fit(vec2(1100, 700), Cell {}), vec2(126, 24))
  layout = Layout {
    ropes: world.tracks.map(track => track.rope),
    home: Cell {},
    lens: fitted,
    size,
  }

  last_choice = each(0, 17)
  [looped, open] = layout.arrange([last_choice, last_choice]) else panic("there are two strands")
  expect (fitted.to_cell(looped.center()) - layout.ropes[0].center()).length() < 0.01
  offset = fitted.to_cell(open.center()) - layout.ropes[1].knots[2]
  expect offset.length() < 4 and offset.dot(layout.ropes[1].up(2)) < -1
  expect [looped, open].all(place => (place.bottom_right - place.top_left - size).length() < 0.01)
}
