// The cell's carriers (transfer RNAs). They're used again and again, and never made or lost.
import ./code { Bead, Word }
import ./stock { Stock }

// A carrier's kind is the one word that it can read, and it only ever holds that word's bead.
pub type Carrier { pub readonly kind: Word, pub readonly cargo: Bead? }
  claim @cargo is none or @cargo == @kind.bead

// Each word has just the carriers that its lesson gave it.
pub type Fleet { pub readonly stock: Stock, pub readonly carriers: List<Carrier> }
  claim every word: Word {
    @carriers.count(carrier => carrier.kind == word) == @stock.carriers(word)
  }

// Every carrier starts out loaded.
pub fn Fleet.new(given: Stock) -> Fleet {
  claim result.stock == given

  var carriers = List<Carrier>()
  for kind in Word.all {
    carriers.append(List.filled(given.carriers(kind), Carrier { kind, cargo: kind.bead }))
  }

  Fleet { stock: given, carriers }
}

// Takes the bead off a carrier, if it has one.
pub fn Fleet.unload(edit self, id: Size) -> Bead? {
  require id < @carriers.size
  claim result == old @carriers[id].cargo and @carriers[id].cargo is none
  claim only_cargo_changed(old @carriers, @carriers, id) and @stock == old @stock

  @carriers[id].cargo.take()
}

pub fn Fleet.reload(edit self, id: Size) {
  require id < @carriers.size
  claim @carriers[id].cargo == @carriers[id].kind.bead
  claim only_cargo_changed(old @carriers, @carriers, id) and @stock == old @stock

  @carriers[id].cargo = @carriers[id].kind.bead
}

pub spec fn only_cargo_changed(before: [Carrier], after: [Carrier], id: Int) -> Bool {
  after.size == before.size and every k in 0..before.size {
    if k == id { after[k].kind == before[k].kind } else { after[k] == before[k] }
  }
}
