// A strand of message, and the readers that are queued along it. Other modules can only change a
// Strand through these methods, so its rules hold whatever they do.
import ./code { Bead, Word, matches }

// A reader covers the word that it's reading, and one more on each side.
pub const footprint = 3

// `at` is the position of the word that it reads next.
pub data Reader { id: Size, at: Size = 0, chain: List<Bead> = [] }

// The readers are in order, with the one that's farthest along first.
pub type Strand { pub readonly words: List<Word>, pub readonly readers: List<Reader> = [] }
  claim @words.size >= footprint
  // Readers never overlap, and stay in order.
  claim every behind in 0..@readers.size {
    every ahead in 0..behind { @readers[behind].at + footprint <= @readers[ahead].at }
  }
  // A growing chain matches the words that its reader has passed.
  claim every reader in @readers {
    reader.at < @words.size and matches(reader.chain, @words[..reader.at])
  }

pub fn Strand.new(words: [Word]) -> Strand {
  require words.size >= footprint

  Strand { words }
}

// ## Reading

// The word that the reader in this place of the queue is waiting at.
pub fn Strand.word_under(self, place: Size) -> Word { @words[@readers[place].at] }

pub fn Strand.can_board(self) -> Bool {
  last = @readers.last() else return true
  last.at >= footprint
}

// Puts a reader on the first word, at the back of the queue.
pub fn Strand.board(edit self, id: Size) {
  require @can_board()
  claim identical(self, Strand { ..old self, readers: @readers })
  claim @readers == old @readers + [Reader { id }]

  @readers.push(Reader { id })
}

// Whether the reader in this place of the queue has room to move on by a word.
pub fn Strand.has_room(self, place: Size) -> Bool {
  place == 0 or @readers[place].at + footprint < @readers[place - 1].at
}

// Adds a bead to a reader's chain, and moves it on by a word. If that was the last word, the reader
// leaves, and this returns its finished chain.
pub fn Strand.advance(edit self, place: Size, bead: Bead) -> List<Bead>? {
  proved require place < @readers.size and @has_room(place) and bead == @word_under(place).bead
  claim @words == old @words
  claim (result is not none) == (old @readers[place].at == @words.size - 1)

  // Every finished chain matches its strand word for word.
  claim if result is some(chain) { matches(chain, @words) }

  // Nobody overtakes. One reader moves by one word, or else the one at the front leaves.
  claim if result is none { has_stepped(old @readers, @readers, place) }
  claim if result is not none { place == 0 and @readers == old @readers[1..] }

  if @readers[place].at == @words.size - 1 {
    reader = @readers.remove(0)
    return reader.chain + [bead]
  }

  @readers[place].chain.push(bead)
  @readers[place].at += 1
  none
}

spec fn has_stepped(before: [Reader], after: [Reader], place: Int) -> Bool {
  after.size == before.size and every k in 0..before.size {
    after[k].id == before[k].id and after[k].at == before[k].at + (if k == place { 1 } else { 0 })
  }
}

// ## Editing

// Replaces a word, unless the new one means another bead.
pub fn Strand.swap_word(edit self, at: Size, word: Word) -> ignorable Bool {
  require at < @words.size
  claim result == (word.bead == old @words[at].bead)
  claim @words.size == old @words.size and @readers == old @readers
  claim every k in 0..@words.size {
    @words[k] == (if k == at and result { word } else { (old @words)[k] })
  }

  // Swapping a synonym never changes the chain that's made.
  claim @words.map(each_word => each_word.bead) == (old @words).map(each_word => each_word.bead)

  if word.bead != @words[at].bead { return false }
  @words[at] = word
  true
}
