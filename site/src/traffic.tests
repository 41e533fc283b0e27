test "one rare word holds up its whole strand, while its twin runs freely" {
  var world = World(:rare_word)
  world.run(180)
  (jammed, free) = (world.tracks[0], world.tracks[1])
  expect jammed.tally.total >= 5 and free.tally.total >= 2 * jammed.tally.total

  // The rare word is the 22nd, and the queue behind it reaches back to the start.
  expect jammed.strand.readers.count(reader => reader.at <= 21) >= 7
}

test "both twins make the same chain, which curls up and in time is gone" {
  var world = World(:rare_word)
  world.run(60)
  expected = world.tracks[1].strand.words.map(word => word.bead)
  expect world.tracks.all(track => track.tally.total > 0)
  expect world.curls.size == world.tracks.sum(track => track.tally.total)
  expect world.curls.all(finished => finished.beads == expected)
  world.run(60)
  expect world.curls.all(finished => finished.age <= 70)

  // They leave the middle of the cell to the traffic.
  expect world.curls.all(finished => finished.age < 20 or world.cell.depth(finished.center) < 6)
}
