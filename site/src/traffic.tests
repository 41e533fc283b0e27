import shading { Vec2, direction }
import ./edits
import ./motion/cell { Cell, either_cell, ticks_a_second }
import ./motion/rope { Rope }
import ./rules/code { Word }
import ./rules/strand { positions }
import ./track { Track }
import ./world { Spot, coming_for, expect_whole_readers_apart }

test "one rare word holds up its whole strand, while its twin runs freely" {
  var world = World(:rare_word, either_cell())
  world.run(180)
  (jammed, free) = (world.tracks[0], world.tracks[1])
  expect jammed.tally.total >= 5 and free.tally.total >= 2 * jammed.tally.total

  // The rare word is the 22nd, and the queue behind it reaches back to the start.
  expect jammed.strand.readers.count(reader => reader.at <= 21) >= 7
}

test "both twins make the same chain, which curls up and in time is gone" {
  var world = World(:rare_word)
  world.run(60)
  expected = world.tracks[1].strand.words.map(word => word.bead)
  expect world.tracks.all(track => track.tally.total > 0)
  expect world.curls.size == world.tracks.sum(track => track.tally.total)
  expect world.curls.all(finished => finished.beads == expected)
  world.run(60)
  expect world.curls.all(finished => finished.age <= 70)

  // They leave the middle of the cell to the traffic.
  expect world.curls.all(finished => finished.age < 20 or world.cell.depth(finished.center) < 6)
}

// ## Sharing the carriers

// The word that each reader is waiting at, if it has room ahead and no carrier is on its way.
fn unanswered(world: World) -> Map<Size, Word> {
  var found = Map<Size, Word>()
  for track in world.tracks {
    for place, reader in track.strand.readers {
      if track.strand.has_room(place) and coming_for(world, reader.id).is_empty() {
        found[reader.id] = track.strand.words[reader.at]
      }
    }
  }

  found
}

// The position of each reader's word, by its id, on whichever strand it is.
fn words_by_reader(world: World) -> Map<Int, Int> {
  Map.of(world.tracks.flat_map(track => positions(track.strand)), seat => seat)
}

test "the reader that has waited longest gets the next free carrier, on whichever strand" {
  set_time_limit(5m)
  var world = World(:rivals), contests = 0
  edits.swap_throughout(edit world, Spot { track: 0, word: 13 }, each(Word.uca, :ucc))

  // The test keeps its own clock, with the tick at which each reader last moved.
  var moved_at = List.filled(world.ribosomes.size, 0)
  for now in 1..=180 * ticks_a_second {
    (asking, places) = (unanswered(world), words_by_reader(world))
    world.step()
    still_asking = unanswered(world)
    for winner, word in asking {
      if coming_for(world, winner).is_empty() { continue }
      for loser, wanted in asking {
        if wanted != word or still_asking.get(loser) != word { continue }
        expect moved_at[winner] <= moved_at[loser]
        contests += 1
      }
    }

    for id, at in words_by_reader(world) {
      if places.get(id) != at { moved_at[id] = now }
    }
  }

  expect contests >= 10
}

test "no reader is passed over for good, even when all three strands need the same rare carrier" {
  set_time_limit(5m)
  var world = World(:roundabout, either_cell())
  for track in 0..3 {
    edits.swap_throughout(edit world, Spot { track, word: 0 }, :uca)
  }

  if each(false, true) { edits.join(edit world, 1, 1) }

  // One carrier serves all nine readers, and its round trip takes under 20 seconds.
  for _ in 0..600 {
    world.run(1)
    expect world.ribosomes.all(body => body.called < 9 * 20)
  }

  expect world.tracks.all(track => track.tally.total >= 3)
}

test "a blocked reader doesn't take the only carrier from the reader at the head of its queue" {
  set_time_limit(5m)
  var world = World(:rare_word)

  // The queue behind the rare word has a reader six words back, which now needs the same carrier.
  edits.swap_word(edit world, Spot { track: 0, word: 15 }, :agg)
  world.run(240)
  expect world.tracks[0].tally.total >= 5
}

test "only the reader at the head of a jam counts as starved, though the whole queue is stuck" {
  world = World(:rare_word)
  jammed = world.tracks[0].strand.readers
  expect jammed.filter(reader => world.ribosomes[reader.id].is_starved()).map(reader => reader.at)
    == [21]
  expect jammed.count(reader => world.ribosomes[reader.id].is_stuck()) == 7
}

test "a reader that has let go forgets its wait, and so can't jump another strand's queue" {
  var world = World(:rare_word)
  edits.cut(edit world, Spot { track: 1, word: 10 })
  queue = copy world.tracks[0].strand.readers
  edits.join(edit world, 1, 0)
  expect queue.all(reader => world.ribosomes[reader.id].waited == 0)
  world.run(3)
  expect queue.all(reader => not world.ribosomes[reader.id].is_stuck())
}

test "some readers leave a loop even when they have room to go round again" {
  set_time_limit(5m)
  var world = World(:roundabout), chances = 0, left = 0
  edits.join(edit world, 0, 0)
  world.run(10)
  for _ in 0..900 * ticks_a_second {
    (leader, total) = (world.tracks[0].strand.readers.first()?.id, world.tracks[0].tally.total)
    world.step()
    if world.tracks[0].tally.total == total { continue }
    has_lapped = world.tracks[0].strand.readers.last()?.id == leader
    if has_lapped or world.tracks[0].strand.can_board() { chances += 1 }
    if not has_lapped and world.tracks[0].strand.can_board() { left += 1 }
  }

  expect 0 < left < chances / 5
}

// ## Letting go

test "a reader that finishes a strand that was once a backward loop doesn't back into its queue" {
  var world = World(:roundabout)
  backward = Rope(List.filled_by(21, k => direction(F32(k) * -0.28) * 3.6))
  world.tracks = [Track { ..world.tracks[0], rope: backward }]
  edits.join(edit world, 0, 0)
  world.run(5)
  edits.cut(edit world, Spot { track: 0, word: 0 })
  while world.tracks[0].strand.readers.first()?.at != 20 { world.step() }
  leader = world.tracks[0].strand.readers[0].id
  while world.ribosomes[leader].is_reading() { world.step() }
  rope = world.tracks[0].rope
  expect world.ribosomes[leader].job is :idle(goal) and (goal - rope.end()).dot(rope.exit()) > 0
}

// Each reader on a strand, and the way that it's going.
fn headings(world: World) -> List<(Size, Vec2)> {
  world.tracks.flat_map(track => track.strand.readers.map(reader => {
    along = F32(reader.at)
    (reader.id, track.rope.point(along + 1) - track.rope.point(along - 1))
  }))
}

test "whichever way a strand curls, a reader that lets go coasts on the way that it was going" {
  set_time_limit(5m)
  var world = World(:roundabout), leavers = 0
  turn: F32 = each(0.28, -0.28)
  world.tracks = [
    Track {
      ..world.tracks[0],
      rope: Rope(List.filled_by(21, k => direction(F32(k) * turn) * 3.6)),
    },
  ]
  edits.join(edit world, 0, 0)
  world.run(5)

  // They let go at the end of a loop, behind a cut in it, and at the end of the open strand.
  for now in 0..240 * ticks_a_second {
    before = headings(world)
    if now == 180 * ticks_a_second {
      edits.cut(edit world, Spot { track: 0, word: 15 })
    } else {
      world.step()
    }

    for (id, heading) in before {
      :idle(goal) = world.ribosomes[id].job else continue
      expect (goal - world.ribosomes[id].at).dot(heading) > 0
      leavers += 1
    }
  }

  expect leavers >= 10
}

test "a reader that has just left a loop isn't still whole when it lies on another" {
  set_time_limit(5m)
  var world = World(:roundabout, Cell { is_upright: true })
  edits.join(edit world, 0, 0)
  for _ in 0..60 * ticks_a_second {
    world.step()
    expect_whole_readers_apart(world)
  }
}
