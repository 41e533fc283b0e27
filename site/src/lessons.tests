// Each lesson has to do what its hint promises.
import ./edits
import ./motion/cell { Cell, either_cell }
import ./rules/code { Word }
import ./world { Spot, World, count_chains }

// How many chains each strand finishes in three minutes, once the traffic has settled.
fn settled_output(edit world: World) -> List<Int> {
  world.run(60)
  count_chains(edit world, 180)
}

fn rivals_with(word: Word, home: Cell) -> List<Int> {
  var world = World(:rivals, home)
  edits.swap_throughout(edit world, Spot { track: 0, word: 13 }, word)
  settled_output(edit world)
}

test "a scarce synonym helps A at its rival's cost, and a plentiful one frees both" {
  set_time_limit(5m)
  home = either_cell()
  (rare, scarce, plentiful) =
    (rivals_with(:uca, home), rivals_with(:ucc, home), rivals_with(:agc, home))
  expect scarce[0] > rare[0] and scarce[1] * 2 < rare[1]
  expect plentiful[0] > 3 * scarce[0] and plentiful[1] * 4 > rare[1] * 3
}

test "when readers are few, a loop outdoes its rivals without starving them" {
  var world = World(:roundabout)
  edits.join(edit world, 1, 1)
  [first, looped, last] = settled_output(edit world) else panic("there are three strands")
  expect looped * 3 > max(first, last) * 4 and min(first, last) >= 10
}

// How many readers each strand has, on average. That's noisy, so it's taken over ten minutes.
fn readers_kept(edit world: World) -> List<F64> {
  var totals = List.filled(world.tracks.size, 0)
  for _ in 0..600 {
    world.run(1)
    for index, track in world.tracks { totals[index] += track.strand.readers.size }
  }

  totals.map(total => F64(total) / 600.0)
}

test "whichever strand is looped, it keeps more than its share of the nine readers" {
  set_time_limit(5m)
  var world = World(:roundabout, either_cell())
  looped = each(0..3)
  edits.join(edit world, looped, looped)
  kept = readers_kept(edit world)
  expect kept[looped] > 3.0
  for rival in 0..3 {
    if rival == looped { continue }
    expect 1.5 < kept[rival] < 3.0
    expect world.tracks[rival].tally.total < world.tracks[looped].tally.total
  }
}

test "with no loop, the strands share the readers evenly, and none has more than its third" {
  set_time_limit(5m)
  var world = World(:roundabout, either_cell())
  expect readers_kept(edit world).all(kept => 2.4 < kept < 3.0)
}

test "at rush hour, plentiful words more than double the output" {
  set_time_limit(5m)
  var world = World(:rush_hour, either_cell())
  before = settled_output(edit world).sum()
  for index in 0..3 {
    for word in 0..world.tracks[index].strand.words.size {
      spot = Spot { track: index, word }
      edits.swap_word(edit world, spot, world.word_at(spot).synonyms()[0])
    }
  }

  expect settled_output(edit world).sum() > 2 * before
}
