// The traffic on the strands. Bodies move freely, but a reader only boards or steps on by asking
// the rules, and its body then follows.
import ./motion/curl { Curl }
import ./motion/swarm { Call }
import ./motion/tail { Tail }
import ./rules/code { Bead }
import ./rules/delivery { deliver }
import ./rules/strand { Strand }
import ./world { World }

// A carrier's foot stands this far from the middle of its word.
const dock_height: F32 = 0.6

// How often a reader that finishes a loop goes round again. Some leave, so that a loop can't keep
// the cell's readers for ever.
const lap_chance = 0.92

pub fn step(edit world: World) {
  for edit track in world.tracks { track.tally.step() }
  summon_reader(edit world)
  move_readers(edit world)
  world.swarm.dispatch(calls(world))
  world.swarm.step(world.cell, edit world.rng)
  for carrier in 0..world.swarm.swimmers.size {
    if world.swarm.swimmers[carrier].answered_call() is some(call) {
      hand_over(edit world, carrier, call.reader)
    }
  }
}

// A strand whose start is clear calls the nearest idle reader. Strands take turns at random, so
// that they share the readers fairly when there are too few.
fn summon_reader(edit world: World) {
  index = world.rng.below(world.tracks.size)
  track = world.tracks[index]
  if not track.strand.can_board() or world.ribosomes.any(body => body.job == :boarding(index)) {
    return
  }

  idle =
    List.filled_by(world.ribosomes.size, id => id).filter(id => world.ribosomes[id].job is :idle(_))
  nearest = idle.min_by(id => (world.ribosomes[id].at - track.rope.point(0)).length()) else return
  world.ribosomes[nearest].job = :boarding(index)
}

fn move_readers(edit world: World) {
  for id in 0..world.ribosomes.size {
    edit body = world.ribosomes[id]
    body.update_look()
    match body.job {
      :idle(goal) => body.wander(goal, world.cell, edit world.rng)
      :boarding(track) => if body.approach(world.tracks[track].rope) {
        board(edit world, id, track, lag: 0)
      }
      :reading(_) => continue
    }
  }

  for track in world.tracks {
    for place, reader in track.strand.readers {
      world.ribosomes[reader.id].ride(track.rope, reader.at, track.strand.has_room(place))
    }
  }
}

// The start may have been taken since the reader set out, and it then gives up.
fn board(edit world: World, reader: Size, track: Size, lag: F32) {
  if world.tracks[track].strand.can_board() {
    world.tracks[track].strand.board(reader)
    world.ribosomes[reader].job = :reading(lag)
  } else {
    world.ribosomes[reader].let_go(world.cell)
  }
}

// The reader that has waited longest calls first. One that's blocked doesn't call at all, or it
// could hold on to the only carrier that the reader ahead of it needs.
fn calls(world: World) -> List<Call> {
  claim every later, call in result {
    every earlier in result[..later] {
      not (world.ribosomes[call.reader].waited > world.ribosomes[earlier.reader].waited)
    }
  }

  claim every call in result {
    any track in world.tracks { is_made_on(track.strand, call) }
  }

  var found = List<Call>()
  for track in world.tracks {
    for place, reader in track.strand.readers {
      if not track.strand.has_room(place) { continue }
      up = track.rope.up(F32(reader.at))
      dock = track.rope.knots[reader.at] + up * dock_height
      found.push(Call { reader: reader.id, word: track.strand.word_under(place), dock, up })
    }
  }

  found.sorted_by(call => -world.ribosomes[call.reader].waited)
}

// Whether a call comes from a reader on this strand that has room ahead, for the word that it's on.
spec fn is_made_on(strand: Strand, call: Call) -> Bool {
  any place, reader in strand.readers {
    reader.id == call.reader and strand.has_room(place) and call.word == strand.words[reader.at]
  }
}

fn hand_over(edit world: World, carrier: Size, reader: Size) {
  is_sliding = world.ribosomes[reader].job != :reading(0)
  if is_sliding { return }

  (track, place) = world.seat_of(reader)
  outcome = deliver(edit world.swarm.fleet, carrier, edit world.tracks[track].strand, place)
  if outcome is :refused { return }
  world.swarm.swimmers[carrier].errand = :returning
  world.ribosomes[reader].move_on()
  if outcome is :finished(chain) { finish(edit world, reader, track, chain) }
}

fn finish(edit world: World, reader: Size, track: Size, chain: [Bead]) {
  var whole = replace(edit world.ribosomes[reader].tail, Tail {})
  _ = whole.match_chain(chain, world.ribosomes[reader].spout())
  world.curls.push(Curl(whole.links, push: world.tracks[track].rope.exit() * 2.2))
  world.tracks[track].tally.add_chain()
  if world.tracks[track].rope.is_linked and world.rng.chance(lap_chance) {
    board(edit world, reader, track, lag: 1)
  } else {
    world.ribosomes[reader].let_go(world.cell)
  }
}
