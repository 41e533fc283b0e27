fn call_for(word: Word, reader: Size) -> Call {
  Call { reader, word, dock: vec2(5, 2), up: vec2(0, -1) }
}

// Each carrier that's on its way, with its reader.
fn sent(swarm: Swarm) -> List<(Size, Size)> {
  var pairs = List<(Size, Size)>()
  for id, swimmer in swarm.swimmers {
    if swimmer.errand is :delivering(call) { pairs.push((id, call.reader)) }
  }

  pairs
}

test "the nearest carrier answers a call, and no second one is sent" {
  var rng = random.new(1)
  var swarm = Swarm(stock.usual, Cell {}, edit rng)
  swarm.swimmers[9].at = vec2(5, 2.2)
  for _ in 0..60 {
    swarm.dispatch([call_for(:cug, 4)])
    swarm.step(Cell {}, edit rng)
  }

  expect sent(swarm) == [(9, 4)]
  expect swarm.swimmers[9].answered_call() == call_for(:cug, 4)
}

test "a lone carrier goes to the first caller, and to the next if that call is withdrawn" {
  var rng = random.new(1)
  var swarm = Swarm(stock.usual, Cell {}, edit rng)
  lone = swarm.free_carriers(:agg)[0]
  swarm.dispatch([call_for(:agg, 4), call_for(:agg, 2)])
  expect sent(swarm) == [(lone, 4)]
  swarm.dispatch([call_for(:agg, 2)])
  expect sent(swarm) == [(lone, 2)]
}

// A rare word has one carrier, and a scarce one has three.
type Wish = rare | scarce | blocked

test "carriers stay with the readers that still want them, and the rest go to the earliest calls" (
  rounds: [([Wish; 6], u64); 4],
) {
  var rng = random.new(1)
  var swarm = Swarm(stock.usual, Cell {}, edit rng), served = List<Call>()
  for (wishes, seed) in rounds {
    var calls = List<Call>(), shuffler = random.new(seed)
    for reader, wish in wishes {
      if wish != :blocked {
        calls.push(call_for(if wish == :rare { :agg } else { :cgg }, reader))
      }
    }

    shuffler.shuffle(edit calls)
    served.retain(call => calls.has(call))
    for call in calls {
      taken = served.count(other => other.word == call.word)
      if not served.has(call) and taken < stock.usual.carriers(call.word) { served.push(call) }
    }

    swarm.dispatch(calls)
    expect sent(swarm)
        .map(((id, reader)) => (reader, swarm.fleet.carriers[id].kind))
        .sorted_by(pair => pair.0)
      == served.map(call => (call.reader, call.word)).sorted_by(pair => pair.0)
  }
}

test "an emptied carrier is reloaded, but only at its own station" {
  word = Word.all[each(0..Word.all.size)]
  var rng = random.new(1)
  var swarm = Swarm(stock.usual, Cell {}, edit rng)
  id = swarm.free_carriers(word)[0]
  _ = swarm.fleet.unload(id)
  swarm.swimmers[id].errand = :returning
  for _ in 0..900 {
    if swarm.fleet.carriers[id].cargo is none { swarm.step(Cell {}, edit rng) }
  }

  expect swarm.free_carriers(word).has(id)
  expect (swarm.swimmers[id].at - Station(word.bead, Cell {}).at).length() < 2.2
}
