// Gives a reader the beads that it needs for this many words, and returns the last result.
fn feed(edit strand: Strand, place: Size, words: Size) -> List<Bead>? {
  var finished: List<Bead>? = none
  for _ in 0..words {
    if place >= strand.readers.size or not strand.has_room(place) { panic("it can't move") }
    finished = strand.advance(place, strand.word_under(place).bead)
  }

  finished
}

fn strand_of(message: Str) -> Strand { Strand(code.parse(message) else panic("misspelled")) }

fn positions(strand: Strand) -> List<(Int, Int)> {
  strand.readers.map(reader => (Int(reader.id), Int(reader.at)))
}

test "a reader makes the chain that its strand spells, and leaves" {
  var strand = strand_of("CUG AGG CCA UCC")
  strand.board(7)
  expect feed(edit strand, 0, 3) is none
  expect feed(edit strand, 0, 1) == some([:leucine, :arginine, :proline, :serine])
  expect strand.readers.is_empty()
}

test "a reader keeps three words behind the one ahead" {
  var strand = strand_of("CUG AGG CCA UCC GGC AUC")
  strand.board(7)
  _ = feed(edit strand, 0, 2)
  expect not strand.can_board()
  _ = feed(edit strand, 0, 1)
  strand.board(8)
  expect not strand.has_room(1)
  _ = feed(edit strand, 0, 1)
  expect strand.has_room(1)
  expect positions(strand) == [(7, 4), (8, 0)]
}

test "only a synonym can be swapped in, and the chain comes out the same" {
  var strand = strand_of("CUG AGG CCA")
  strand.board(0)
  _ = feed(edit strand, 0, 1)
  expect not strand.swap_word(1, :ggc)
  expect strand.swap_word(1, :cgu)
  expect strand.words == [:cug, :cgu, :cca]
  expect feed(edit strand, 0, 2) == some([:leucine, :arginine, :proline])
}
