import ./lessons { Lesson }
import ./rules/code
import ./tally { Tally }

const rare_spot = Spot { track: 0, word: 21 }

// How many chains each strand finishes in the next two minutes.
fn output(edit world: World) -> List<Int> {
  for edit lane in world.tracks { lane.tally = Tally() }
  world.run(120)
  world.tracks.map(lane => lane.tally.total)
}

test "a plentiful synonym dissolves the jam, and the chains come out the same" {
  var world = World(:rare_word)
  words = copy world.tracks[0].strand.words
  before = output(edit world)[0]
  swap_word(edit world, rare_spot, :cgu)
  expect output(edit world)[0] >= 2 * before
  expect world.curls.all(finished => code.matches(finished.beads, words))
}

test "the pieces of a cut strand each make their own chain" {
  var world = World(:rare_word)
  words = copy world.tracks[1].strand.words
  cut(edit world, Spot { track: 1, word: 10 })
  expect world.tracks.map(lane => (lane.name, lane.strand.words.size))
    == [("A", 30), ("B", 10), ("C", 20)]
  expect world.crumbs.size == 10 * world.tracks[2].strand.readers.size > 0
  world.run(40)
  expect world.curls.any(finished => code.matches(finished.beads, words[..10]))
  expect world.curls.any(finished => code.matches(finished.beads, words[10..]))
}

test "joining the pieces mends a strand, and cutting a loop moves its start" {
  var world = World(:rare_word)
  words = copy world.tracks[0].strand.words
  cut(edit world, rare_spot)
  join(edit world, 2, 0)
  expect world.tracks[1].strand.words == words[21..] + words[..21]
  join(edit world, 1, 1)
  cut(edit world, Spot { track: 1, word: 9 })
  expect world.tracks[1].strand.words == words and not world.tracks[1].strand.is_loop
}

test "an edit that the cell has no room for is refused" {
  var world = World(:rare_word)
  expect cut(edit world, Spot { track: 0, word: 2 }) fails Refusal.near_an_end
  expect join(edit world, 0, 1) fails Refusal.too_long
  for piece in 1..=6 { cut(edit world, Spot { track: 0, word: 30 - piece * 3 }) }
  expect cut(edit world, Spot { track: 1, word: 9 }) fails Refusal.crowded
  expect join(edit world, 2, 2) fails Refusal.short_loop
  join(edit world, 0, 0)
}

test "a loop's ends soon meet, even between other strands and loops" {
  var world = World(Lesson.all[each(0..Lesson.all.size)])
  for turn in 1..=world.tracks.size {
    index = turn % world.tracks.size
    join(edit world, index, index)
    world.run(8)
    expect world.tracks[index].rope.is_linked
  }
}

test "so do those of the shortest loop and the longest" {
  var world = World(:rare_word)
  cut(edit world, Spot { track: 1, word: 18 })
  join(edit world, 0, 1)
  world.run(10)
  for index in 0..2 { join(edit world, index, index) }
  world.run(15)
  expect world.tracks.map(lane => (lane.strand.words.size, lane.rope.is_linked))
    == [(48, true), (12, true)]
}
