// How the carriers get about. Nothing sets how long a reader waits at a word: that's just how long
// the nearest loaded carrier takes to swim there, after reloading if none is free.
import math { tau }
import random { Rng }
import shading { Vec2, direction, mix, vec2 }
import ../rules/code { Bead, Word }
import ../rules/fleet { Fleet }
import ../rules/stock { Stock }
import ./cell { Cell, tick, turn_toward }
import ./station { Station }

const reload_seconds: F32 = 4.5

// A reader's request for a carrier, which should stand at `dock` and point along `up`.
pub data Call { reader: Size, word: Word, dock: Vec2, up: Vec2 }

pub type Errand = roaming(goal: Vec2) | delivering(call: Call) | returning | reloading(done: F32)

// The body of a carrier. Its foot is at `at`, and its bead is toward `up`. It comes forward, from 0
// to 1, when it has a part to play.
pub data Swimmer {
  at: Vec2,
  errand: Errand,
  velocity: Vec2 = Vec2.zero(),
  up: Vec2 = vec2(0, -1),
  forward: F32 = 0,
}

// There's a swimmer for each of the fleet's carriers, and a station for each bead, in their order.
pub data Swarm { fleet: Fleet, swimmers: List<Swimmer>, stations: List<Station> }

pub fn Swarm.new(given: Stock, home: Cell, edit rng: Rng) -> Swarm {
  carriers = Fleet(given)
  swimmers = carriers.carriers.map(_ => {
    at = home.random_point(edit rng, 1.5)
    Swimmer { at, errand: :roaming(at) }
  })

  Swarm { fleet: carriers, swimmers, stations: Bead.all.map(bead => Station(bead, home)) }
}

// ## Answering calls

// Sends a carrier to each reader that has none coming. Earlier calls get the first pick. A carrier
// whose call has been withdrawn, as when its word is swapped, is set free.
pub fn Swarm.dispatch(edit self, take calls: List<Call>) {
  for edit swimmer in @swimmers {
    :delivering(asked) = swimmer.errand else continue
    found = calls.find_where(call => call.reader == asked.reader and call.word == asked.word)
    swimmer.errand = if found is some(k) {
      :delivering(calls.remove(k))
    } else {
      :roaming(swimmer.at)
    }
  }

  @answer(calls)
}

// Sends the nearest free carrier to each call in turn.
fn Swarm.answer(edit self, calls: [Call]) {
  require @swimmers.size == @fleet.carriers.size

  // A call only goes unanswered if its word has no free carrier left.
  claim every call in calls { @is_coming(call.reader) or not @has_free(call.word) }

  // Only free carriers are sent, each for its own word, and no call jumps the queue.
  claim every id, was in old @swimmers {
    identical(@swimmers[id], was) or (was.errand is :roaming(_) and @is_sent_in_turn(id, calls))
  }

  // A call takes one carrier at most, so an early call can't keep them from the later ones.
  spec before = old @swimmers
  spec are_distinct = every later in 0..calls.size {
    every earlier in 0..later { calls[earlier].reader != calls[later].reader }
  }

  claim if are_distinct { @has_sent_one_each(before) }

  for done, call in calls {
    invariant if are_distinct { @has_sent_one_each(before) }
    invariant every id, swimmer in @swimmers {
      if before[id].errand is :roaming(_) and swimmer.errand is :delivering(sent) {
        any turn in 0..done { calls[turn].reader == sent.reader }
      }
    }

    invariant every earlier in calls[..done] {
      @is_coming(earlier.reader) or not @has_free(earlier.word)
    }

    nearest = @free_carriers(call.word).min_by(id => (@swimmers[id].at - call.dock).length())
    if nearest is some(id) { @swimmers[id].errand = :delivering(call) }
  }
}

// Whether the carriers that were free before have all been sent to different readers, if at all.
spec fn Swarm.has_sent_one_each(self, before: [Swimmer]) -> Bool {
  @swimmers.size == before.size and every later in 0..before.size {
    every earlier in 0..later {
      not (before[earlier].errand is :roaming(_)
        and before[later].errand is :roaming(_)
        and @swimmers[earlier].errand is :delivering(one)
        and @swimmers[later].errand is :delivering(other)
        and one.reader == other.reader)
    }
  }
}

spec fn Swarm.is_coming(self, reader: Size) -> Bool {
  any swimmer in @swimmers {
    swimmer.errand is :delivering(call) and call.reader == reader
  }
}

spec fn Swarm.has_free(self, word: Word) -> Bool {
  any id in 0..min(@swimmers.size, @fleet.carriers.size) {
    @fleet.carriers[id].kind == word and @swimmers[id].errand is :roaming(_)
  }
}

spec fn Swarm.is_sent_in_turn(self, id: Int, calls: [Call]) -> Bool {
  @swimmers[id].errand is :delivering(sent)
    and sent.word == @fleet.carriers[id].kind
    and any turn, call in calls {
      identical(call, sent) and every earlier in calls[..turn] {
        earlier.word != sent.word or @is_coming(earlier.reader)
      }
    }
}

// The carriers for this word that are loaded, and aren't on their way to a reader.
pub fn Swarm.free_carriers(self, word: Word) -> List<Size> {
  claim result.is_empty() == not @has_free(word)
  claim every id in result {
    id < @fleet.carriers.size
      and @fleet.carriers[id].kind == word
      and @swimmers[id].errand is :roaming(_)
  }

  var free = List<Size>()
  for id, carrier in @fleet.carriers {
    if carrier.kind == word and @swimmers[id].errand is :roaming(_) { free.push(id) }
  }

  free
}

// The call that this carrier has arrived to answer, if any.
pub fn Swimmer.answered_call(self) -> Call? {
  if @errand is :delivering(call) and (call.dock - @at).length() < 0.12 { call } else { none }
}

// ## Swimming

pub fn Swarm.step(edit self, home: Cell, edit rng: Rng) {
  for id in 0..@swimmers.size {
    kind = @fleet.carriers[id].kind
    depot = @stations[Int(kind.bead)]
    edit swimmer = @swimmers[id]
    match swimmer.errand {
      :roaming(goal) => swimmer.roam(goal, home, edit rng)
      :delivering(call) => swimmer.swim(call.dock, 10, call.up)
      :returning => {
        swimmer.swim(depot.berth(id), 4, depot.at - swimmer.at)
        if (depot.berth(id) - swimmer.at).length() < 0.2 { swimmer.errand = :reloading(0) }
      }
      :reloading(done) if done < 1 => {
        swimmer.swim(depot.berth(id), 4, depot.at - swimmer.at)
        swimmer.errand = :reloading(done + tick / reload_seconds)
      }
      :reloading(_) => {
        @fleet.reload(id)
        swimmer.errand = :roaming(home.random_point(edit rng, 1.5))
      }
    }

    is_in_front = swimmer.errand is :delivering(_)
      or (@fleet.stock.supply(kind) != :plentiful and swimmer.errand is not :roaming(_))
    swimmer.forward = if is_in_front {
      mix(swimmer.forward, 1, 7 * tick)
    } else {
      mix(swimmer.forward, 0, 2 * tick)
    }
  }
}

// A carrier hurries away from its station, and then dawdles, which spreads them through the cell.
fn Swimmer.roam(edit self, goal: Vec2, home: Cell, edit rng: Rng) {
  distance = (goal - @at).length()
  @swim(goal, min(0.3 + distance * distance * 0.03, 5), goal - @at)
  if distance < 1 {
    stroll = direction(F32(rng.float()) * tau) * 5.0
    @errand = :roaming(home.confine(@at + stroll, 1))
  }
}

// Steers toward a goal, and slows down to stop on it.
fn Swimmer.swim(edit self, goal: Vec2, speed: F32, facing: Vec2) {
  distance = (goal - @at).length()
  wanted = (goal - @at).normalize_or_zero() * min(speed, distance * 9)
  agility = 3 + 20 / (1 + distance)
  @velocity = @velocity.mix(wanted, agility * tick)
  @at += @velocity * tick
  @up = turn_toward(@up, facing, speed)
}
