// A strand of message, and the readers that are queued along it. Other modules can only change a
// Strand through these methods, so its rules hold whatever they do.
import ./code { Bead, Word, matches }

// A reader covers the word that it's reading, and one more on each side.
pub const footprint = 3

// `at` is the position of the word that it reads next.
pub data Reader { id: Size, at: Size = 0, chain: List<Bead> = [] }

// The readers are in order, with the one that's farthest along first. A loop's last word is joined
// to its first, but a chain still starts and ends there.
pub type Strand {
  pub readonly words: List<Word>,
  pub readonly readers: List<Reader> = [],
  pub readonly is_loop: Bool = false,
}
  claim @words.size >= footprint
  // Readers never overlap, and stay in order.
  claim every behind in 0..@readers.size {
    every ahead in 0..behind { @readers[behind].at + footprint <= @readers[ahead].at }
  }
  // On a loop they don't overlap across the join either, and they always leave a word free.
  claim if @is_loop { fit_on_loop(@readers, @words.size) }
  // A growing chain matches the words that its reader has passed.
  claim every reader in @readers {
    reader.at < @words.size and matches(reader.chain, @words[..reader.at])
  }

pub fn Strand.new(words: [Word]) -> Strand {
  require words.size >= footprint

  Strand { words }
}

fn fit_on_loop(readers: [Reader], length: Size) -> Bool {
  leader = readers.first() else return true
  leader.at + footprint <= readers[readers.size - 1].at + length
    and readers.size * footprint < length
}

// ## Reading

// The word that the reader in this place of the queue is waiting at.
pub fn Strand.word_under(self, place: Size) -> Word { @words[@readers[place].at] }

pub fn Strand.can_board(self) -> Bool {
  // If a loop were packed tight, each reader would wait for the next one for ever.
  if @is_loop and (@readers.size + 1) * footprint >= @words.size { return false }

  last = @readers.last() else return true
  last.at >= footprint and (not @is_loop or @readers[0].at + footprint <= @words.size)
}

// Puts a reader on the first word, at the back of the queue.
pub fn Strand.board(edit self, id: Size) {
  require @can_board()
  claim identical(self, Strand { ..old self, readers: @readers })
  claim @readers == old @readers + [Reader { id }]

  @readers.push(Reader { id })
}

// Whether the reader in this place of the queue has room to move on by a word.
pub fn Strand.has_room(self, place: Size) -> Bool {
  reach = @readers[place].at + footprint
  if place > 0 { return reach < @readers[place - 1].at }
  not @is_loop or reach < @readers[@readers.size - 1].at + @words.size
}

// Adds a bead to a reader's chain, and moves it on by a word. If that was the last word, the reader
// leaves, and this returns its finished chain.
pub fn Strand.advance(edit self, place: Size, bead: Bead) -> List<Bead>? {
  proved require place < @readers.size and @has_room(place) and bead == @word_under(place).bead
  claim @words == old @words and @is_loop == old @is_loop
  claim (result is not none) == (old @readers[place].at == @words.size - 1)

  // Every finished chain matches its strand word for word.
  claim if result is some(chain) { matches(chain, @words) }

  // Nobody overtakes. One reader moves by one word, or else the one at the front leaves.
  claim if result is none { has_stepped(old @readers, @readers, place) }
  claim if result is not none { place == 0 and @readers == old @readers[1..] }

  if @readers[place].at == @words.size - 1 {
    reader = @readers.remove(0)
    return reader.chain + [bead]
  }

  @readers[place].chain.push(bead)
  @readers[place].at += 1
  none
}

pub spec fn has_stepped(before: [Reader], after: [Reader], place: Int) -> Bool {
  after.size == before.size and every k in 0..before.size {
    after[k].id == before[k].id and after[k].at == before[k].at + (if k == place { 1 } else { 0 })
  }
}

// ## Editing

// Replaces a word, unless the new one means another bead.
pub fn Strand.swap_word(edit self, at: Size, word: Word) -> ignorable Bool {
  require at < @words.size
  claim result == (word.bead == old @words[at].bead)
  claim @words.size == old @words.size and @readers == old @readers and @is_loop == old @is_loop
  claim every k in 0..@words.size {
    @words[k] == (if k == at and result { word } else { (old @words)[k] })
  }

  // Swapping a synonym never changes the chain that's made.
  claim @words.map(each_word => each_word.bead) == (old @words).map(each_word => each_word.bead)

  if word.bead != @words[at].bead { return false }
  @words[at] = word
  true
}

// Replaces a word with any other. A chain has to match its strand, so one that already has the old
// word's bead gets the new one in its place.
pub fn Strand.mutate(edit self, at: Size, word: Word) {
  require at < @words.size
  claim @words.size == old @words.size and @is_loop == old @is_loop
  claim every k in 0..@words.size {
    @words[k] == (if k == at { word } else { (old @words)[k] })
  }

  claim have_same_places(old @readers, @readers)

  @words[at] = word
  for edit reader in @readers {
    if reader.at > at { reader.chain[at] = word.bead }
  }
}

pub spec fn have_same_places(before: [Reader], after: [Reader]) -> Bool {
  after.size == before.size
    and every k in 0..before.size { after[k].id == before[k].id and after[k].at == before[k].at }
}

// Each piece has to be long enough to hold a reader.
pub fn Strand.can_cut(self, at: Int) -> Bool {
  not @is_loop and footprint <= at <= @words.size - footprint
}

// Cuts the strand just before a word, and returns the piece that starts with that word. Every
// reader stays where it is. Those on the new piece lose the beads for the words that were cut off.
pub fn Strand.cut(edit self, at: Size) -> Strand {
  require @can_cut(at)
  claim @words == old @words[..at] and result.words == old @words[at..]
  claim not @is_loop and not result.is_loop
  claim result.readers.size <= old @readers.size
    and @readers == (old @readers)[result.readers.size..]
  claim every k, reader in result.readers {
    reader.id == (old @readers)[k].id and reader.at + at == (old @readers)[k].at
  }

  past = @readers.find_where(reader => reader.at < at) else @readers.size
  moved = @readers[..past].map(reader => Reader {
    id: reader.id,
    at: reader.at - at,
    chain: reader.chain[at..],
  })

  piece = Strand { words: @words[at..], readers: moved }
  @readers.remove_range(0, past)
  @words.truncate(at)
  piece
}

// Adds another strand's words to the end of this one. That strand's readers have to let go, since
// their chains lack this one's beads.
pub fn Strand.join(edit self, other: Strand) {
  require not @is_loop and not other.is_loop
  claim @words == old @words + other.words and @readers == old @readers and not @is_loop

  @words.extend(other.words)
}

// Joins the ends. The reader at the back lets go if there would be no room for it.
pub fn Strand.close_loop(edit self) {
  spec lost = if old fit_on_loop(@readers, @words.size) { 0 } else { 1 }
  claim @is_loop and @words == old @words
  claim @readers == (old @readers)[..old @readers.size - lost]

  if not fit_on_loop(@readers, @words.size) {
    proof queue_takes_room(self, @readers.size - 1)
    _ = @readers.pop()
  }

  @is_loop = true
}

pub fn Strand.open_loop(edit self) {
  claim identical(self, Strand { ..old self, is_loop: false })

  @is_loop = false
}

proof fn queue_takes_room(strand: Strand, place: Size) {
  require place < strand.readers.size
  claim strand.readers[place].at + place * footprint <= strand.readers[0].at

  if place > 0 { queue_takes_room(strand, place - 1) }
}
