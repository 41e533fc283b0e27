// Gives a reader the beads that it needs for this many words, and returns the last result.
fn feed(edit strand: Strand, place: Size, words: Size) -> List<Bead>? {
  var finished: List<Bead>? = none
  for _ in 0..words {
    if place >= strand.readers.size or not strand.has_room(place) { panic("it can't move") }
    finished = strand.advance(place, strand.word_under(place).bead)
  }

  finished
}

fn strand_of(message: Str) -> Strand { Strand(code.parse(message) else panic("misspelled")) }

// Each reader's id, and the position of the word that it's on.
pub fn positions(strand: Strand) -> List<(Int, Int)> {
  strand.readers.map(reader => (Int(reader.id), Int(reader.at)))
}

test "a reader makes the chain that its strand spells, and leaves" {
  var strand = strand_of("CUG AGG CCA UCC")
  strand.board(7)
  expect feed(edit strand, 0, 3) is none
  expect feed(edit strand, 0, 1) == some([:leucine, :arginine, :proline, :serine])
  expect strand.readers.is_empty()
}

test "a reader keeps three words behind the one ahead" {
  var strand = strand_of("CUG AGG CCA UCC GGC AUC")
  strand.board(7)
  _ = feed(edit strand, 0, 2)
  expect not strand.can_board()
  _ = feed(edit strand, 0, 1)
  strand.board(8)
  expect not strand.has_room(1)
  _ = feed(edit strand, 0, 1)
  expect strand.has_room(1)
  expect positions(strand) == [(7, 4), (8, 0)]
}

test "only a synonym can be swapped in, and the chain comes out the same" {
  var strand = strand_of("CUG AGG CCA")
  strand.board(0)
  _ = feed(edit strand, 0, 1)
  expect not strand.swap_word(1, :ggc)
  expect strand.swap_word(1, :cgu)
  expect strand.words == [:cug, :cgu, :cca]
  expect feed(edit strand, 0, 2) == some([:leucine, :arginine, :proline])
}

// Nine words, with a reader at each of these positions. The ids count from the front.
fn queue_at(places: [Size]) -> Strand {
  var strand = strand_of("CUG AGG CCA UCC GGC AUC CUA CGU CCG")
  for id, at in places {
    strand.board(id)
    _ = feed(edit strand, id, at)
  }

  strand
}

test "after a mutation, a reader makes the new chain, whether it's past the word, on it or behind" {
  var strand = queue_at([7, 4, 1])
  (at, word) = each((0, Word.ggc), (3, Word.ggc), (4, Word.cua), (8, Word.ggc))
  var expected = strand.words.map(one => one.bead)
  expected[at] = word.bead
  strand.mutate(at, word)
  expect positions(strand) == [(0, 7), (1, 4), (2, 1)]
  for left in [2, 5, 8] { expect feed(edit strand, 0, left) == some(expected) }
}

test "after a cut, each reader finishes the chain of the piece that it's on" {
  var front = queue_at([7, 4, 1])
  expect List.filled_by(10, at => at).filter(at => front.can_cut(at)) == [3, 4, 5, 6]
  var back = front.cut(4)
  expect positions(front) == [(2, 1)] and positions(back) == [(0, 3), (1, 0)]
  expect feed(edit front, 0, 3) == some([:leucine, :arginine, :proline, :serine])
  expect feed(edit back, 0, 2) == some([:glycine, :isoleucine, :leucine, :arginine, :proline])
}

test "a reader goes on into a strand that's joined to its own" {
  var strand = strand_of("GGC GGC GGC")
  strand.board(5)
  strand.join(queue_at([2]))
  expect positions(strand) == [(5, 0)]
  expect feed(edit strand, 0, 12)?.size == 12
}

test "closing a loop drops the last reader if it would overlap the first, or fill the loop" {
  (places, kept): (List<Size>, Int) = each(([8, 2], 2), ([8, 1], 1), ([6, 3, 0], 2), ([], 0))
  var strand = queue_at(places)
  strand.close_loop()
  expect strand.readers.size == kept
}

test "on a loop, the leader waits for the reader beyond the join" {
  var strand = queue_at([8, 2])
  strand.close_loop()
  expect not strand.has_room(0)
  _ = feed(edit strand, 1, 1)
  expect not strand.can_board()
  expect feed(edit strand, 0, 1)?.size == 9
  expect strand.can_board()
}
