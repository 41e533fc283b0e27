// Each lesson has to do what its hint promises.
import ./edits
import ./rules/code { Word }
import ./tally { Tally }
import ./world { Spot, World }

// How many chains each strand finishes in three minutes, once the traffic has settled.
fn output(edit world: World) -> List<Int> {
  world.run(60)
  for edit lane in world.tracks { lane.tally = Tally() }
  world.run(180)
  world.tracks.map(lane => lane.tally.total)
}

fn rivals_with(word: Word) -> List<Int> {
  var world = World(:rivals)
  edits.swap_throughout(edit world, Spot { track: 0, word: 13 }, word)
  output(edit world)
}

test "a scarce synonym helps A at its rival's cost, and a plentiful one frees both" {
  (rare, scarce, plentiful) = (rivals_with(:uca), rivals_with(:ucc), rivals_with(:agc))
  expect scarce[0] > rare[0] and scarce[1] * 2 < rare[1]
  expect plentiful[0] > 3 * scarce[0] and plentiful[1] * 4 > rare[1] * 3
}

test "when readers are few, a loop outdoes its rivals without starving them" {
  var world = World(:roundabout)
  edits.join(edit world, 1, 1)
  [first, looped, last] = output(edit world) else panic("there are three strands")
  expect looped * 3 > max(first, last) * 4 and min(first, last) >= 10
}

test "at rush hour, plentiful words more than double the output" {
  var world = World(:rush_hour)
  before = output(edit world).sum()
  for index in 0..3 {
    for word in 0..world.tracks[index].strand.words.size {
      spot = Spot { track: index, word }
      edits.swap_word(edit world, spot, world.word_at(spot).synonyms()[0])
    }
  }

  expect output(edit world).sum() > 2 * before
}
