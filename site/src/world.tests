// These play with the world at random, and check after every edit and every step that the bodies
// which get drawn agree with the rules. The helpers that other tests of the world share are here
// too.
import shading { vec2 }
import ./edits
import ./motion/cell { either_cell }
import ./rules/code
import ./tally { Tally }

// ## Playing

pub type Deed = swapping | cutting | looping | joining | dragging | mutating
pub data Play { deed: Deed, track: u8, word: u8, choice: u8 }

pub fn act(edit world: World, play: Play) {
  index = Int(play.track) % world.tracks.size
  spot = Spot { track: index, word: Int(play.word) % world.tracks[index].strand.words.size }
  other = Int(play.choice) % world.tracks.size
  are_open = not world.tracks[index].strand.is_loop and not world.tracks[other].strand.is_loop
  match play.deed {
    :swapping => edits.swap_word(edit world, spot, world.word_at(spot).synonyms()[play.choice % 3])
    :mutating => edits.mutate(edit world, spot, Word.all[play.choice % 18])
    :cutting => edits.cut(edit world, spot)
    :looping => edits.join(edit world, index, index)
    :joining => if are_open { edits.join(edit world, index, other) }
    :dragging => world.grip = Grip {
      spot,
      goal: vec2(F32(play.choice % 16) - 8, F32(play.choice / 16) - 8) * 3.0,
    }
  }
}

// Unless a strand is being dragged, the ropes move just the same without the traffic, and far
// sooner.
pub fn step_ropes(edit world: World) {
  world.ticks += 1
  world.move_ropes()
}

// The last word of a strand, which is where it's held to be joined to another.
pub fn end_of(world: World, track: Size) -> Spot {
  Spot { track, word: world.tracks[track].strand.words.size - 1 }
}

// ## Watching

pub fn clear_tallies(edit world: World) {
  for edit track in world.tracks { track.tally = Tally() }
}

// How many chains each strand finishes in the next so many seconds.
pub fn count_chains(edit world: World, seconds: Int) -> List<Int> {
  clear_tallies(edit world)
  world.run(seconds)
  world.tracks.map(track => track.tally.total)
}

// The chains that were finished in the last step.
pub fn new_chains(world: World) -> List<List<Bead>> {
  world.curls.filter_map(made => if made.age < 1.5 * tick { some(made.beads) } else { none })
}

// The kinds of the carriers that are on their way to a reader.
pub fn coming_for(world: World, reader: Size) -> List<Word> {
  var kinds = List<Word>()
  for id, swimmer in world.swarm.swimmers {
    if swimmer.errand is :delivering(call) and call.reader == reader {
      kinds.push(world.swarm.fleet.carriers[id].kind)
    }
  }

  kinds
}

// ## Checking

pub fn expect_whole_readers_apart(world: World) {
  whole = world.ribosomes.filter(body => body.assembled > 0.5)
  for later, body in whole {
    expect whole[..later].all(other => (other.at - body.at).length() > 1.9)
  }
}

pub fn step_and_check(edit world: World) {
  world.step()
  expect_agreement(world)
  for chain in new_chains(world) {
    expect world.tracks.any(track => code.matches(chain, track.strand.words))
  }
}

pub fn expect_agreement(world: World) {
  seated = world.tracks.flat_map(track => track.strand.readers)
  for id, body in world.ribosomes {
    expect seated.count(reader => reader.id == id) == (if body.job is :reading(_) { 1 } else { 0 })
    expect body.tail.links.map(link => link.bead)
      == (seated.first_where(reader => reader.id == id)?.chain else [])
    expect world.cell.depth(body.at) > 0
  }

  for id, carrier in world.swarm.fleet.carriers {
    swimmer = world.swarm.swimmers[id]
    expect (carrier.cargo is none) == (swimmer.errand is :returning | :reloading(_))
    expect world.cell.depth(swimmer.at) > 0
  }

  // A reader is drawn on its word, or sliding up to it from the one before.
  for track in world.tracks {
    for reader in track.strand.readers {
      body = world.ribosomes[reader.id]
      expect body.job is :reading(lag)
        and 0 <= lag <= 1
        and (body.at - track.rope.point(F32(reader.at) - lag)).length() < 0.01
    }
  }

  expect bodies_are_apart(world)

  // A reader that's off its strand may only pass under a seated one once it has fallen apart.
  for adrift in world.ribosomes {
    if adrift.is_reading() or adrift.assembled < 0.5 { continue }
    expect world.ribosomes.all(
      body => not body.is_reading() or (body.at - adrift.at).length() > 2.4
    )
  }

  expect Set.of(world.tracks.map(track => track.name)).size == world.tracks.size
  expect world.tracks.all(track => track.rope.knots.size == track.strand.words.size)
}

fn bodies_are_apart(world: World) -> Bool {
  seated = world.ribosomes.filter_map(body => if body.is_reading() {
    some((body.middle(), body.radius))
  } else {
    none
  })

  for k, (middle, radius) in seated {
    if seated[..k].any(other => (middle - other.0).length() < radius + other.1) { return false }
  }

  true
}

test "whatever is done to the strands, the bodies agree with the rules" (
  lesson: Lesson,
  plays: [Play; 10],
) {
  set_time_limit(5m)
  var world = World(lesson)
  for play in plays {
    act(edit world, play) catch edits.Refusal(_) { continue }
    expect_agreement(world)  // This is what a paused page shows.
    for _ in 0..Int(play.choice) % 4 * 40 { step_and_check(edit world) }
  }
}

test "they still agree while readers go round a loop, leave it and board it, for a minute" {
  set_time_limit(5m)
  var world = World(Lesson.all[each(0..Lesson.all.size)], either_cell())
  edits.join(edit world, 0, 0)
  for _ in 0..60 * cell.ticks_a_second { step_and_check(edit world) }
}

test "readers are only squeezed a little when strands are looped and dragged together" {
  set_time_limit(5m)
  var world = World(Lesson.all[each(0..Lesson.all.size)])
  if each(false, true) { edits.join(edit world, 0, 0) }
  spot = Spot { track: 1, word: each(0, 9) }
  for goal in [vec2(0, -30), vec2(30, 0), vec2(-30, -10), vec2(0, 30)] {
    world.grip = Grip { spot, goal }
    for _ in 0..240 {
      step_and_check(edit world)
      expect world.ribosomes.all(body => body.radius > 1.1)
    }
  }
}

test "a point finds the word that it's on, and nothing if it's well clear of the strands" {
  world = World(:rare_word)
  spot = Spot { track: each(0, 1), word: 12 }
  up = world.tracks[spot.track].rope.up(12)
  expect world.word_near(world.position(spot) + up * 1.5) == spot
  expect world.word_near(world.position(spot) + up * 2.5) is none
}

test "the beads that a cut takes off the chains crumble away in a few seconds" {
  var world = World(:rare_word)
  edits.cut(edit world, Spot { track: 1, word: 10 })
  world.run(1)
  expect not world.crumbs.is_empty()
  world.run(2)
  expect world.crumbs.is_empty()
}

test "every lesson starts out in order, with the readers that it says" {
  lesson = Lesson.all[each(0..Lesson.all.size)]
  world = World(lesson, either_cell())
  expect_agreement(world)
  claim world.fits_the_cell()
  expect world.ribosomes.size == lesson.readers
  expect world.tracks.all(track => track.strand.readers.any(reader => reader.at > 0))
}
