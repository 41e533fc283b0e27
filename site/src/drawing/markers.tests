import ../world { Grip }

const star = Spot { track: 0, word: 21 }

test "a picked word is ringed, and so are its own carriers, but not its synonyms'" {
  world = World(:rare_word)
  [on_word, on_carrier] = rings(world, star) else panic("AGG has one carrier")
  lone =
    world.swarm.fleet.carriers.find_where(carrier => carrier.kind == :agg) else panic("it has one")
  expect on_word.at == world.position(star)
  expect (on_carrier.at - world.swarm.swimmers[lone].at).length() < 0.5
  expect rings(world, Spot { track: 1, word: 21 }).size == 1 + 36
}

test "only the word that causes a jam calls out, and not the queue behind it" {
  world = World(:rare_word)
  expect halos(world, :nothing).map(ripple => ripple.at) == [world.position(star)]
  expect tethers(world).map(line => line.from) == [world.position(star)]
}

test "while a drop would join two strands, a line runs from the held end to the other's start" {
  var world = World(:rare_word)
  edits.cut(edit world, Spot { track: 0, word: 10 })
  (end, start) =
    (world.position(Spot { track: 0, word: 9 }), world.position(Spot { track: 2, word: 0 }))
  world.grip = Grip { spot: Spot { track: 0, word: 9 }, goal: start }
  expect guide(world, :nothing).map(line => (line.from, line.to)) == [(end, start)]
  world.grip = Grip { spot: Spot { track: 0, word: 5 }, goal: start }
  expect guide(world, :nothing).is_empty()
}

test "beside a loop's join, the scissors are shown at the join, since that's where it parts" {
  var world = World(:rare_word)
  edits.join(edit world, 0, 0)
  world.run(8)
  [shown] = guide(world, :gap(Spot { track: 0, word: 2 })) else panic("there's one blade")
  expect (shown.from.mix(shown.to, 0.5) - world.tracks[0].rope.point(-0.5)).length() < 0.01
}

test "every cut of a strand or a closed loop falls where its line was shown" {
  var begun = World(:rare_word)
  edits.join(edit begun, 0, 0)
  begun.run(8)
  track = each(0, 1)
  for word in 0..30 {
    var world = copy begun
    [shown] = guide(world, :gap(Spot { track, word })) else panic("there's one blade")
    edits.cut(edit world, Spot { track, word }) catch edits.Refusal(_) { continue }
    piece = if track == 0 { 0 } else { 2 }
    (end, start) = (world.tracks[track].rope.end(), world.tracks[piece].rope.knots[0])
    expect (shown.from.mix(shown.to, 0.5) - end.mix(start, 0.5)).length() < 0.01
  }
}

test "a ring shows where a strand is being dragged to" {
  var world = World(:rare_word)
  goal = world.position(Spot { track: 1, word: 4 })
  world.grip = Grip { spot: star, goal }
  expect halos(world, :nothing).map(halo => halo.at) == [world.position(star), goal]
}
