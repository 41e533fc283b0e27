// What would spoil the traffic for someone watching it, and the proofs that it can't happen.
import ./strand { Strand, footprint }

// Whether a reader at `at` is on or next to this word. A loop's ends are next to each other.
spec fn covers(strand: Strand, at: Int, word: Int) -> Bool {
  apart = (at - word).abs()
  apart <= 1 or (strand.is_loop and apart == strand.words.size - 1)
}

pub proof fn no_word_is_under_two_readers(strand: Strand, one: Size, other: Size, word: Size) {
  require one < other < strand.readers.size and word < strand.words.size
  claim not (covers(strand, strand.readers[one].at, word)
    and covers(strand, strand.readers[other].at, word))
}

// How many words a reader at `from` would have to move to get to `to`. On a loop it can go round.
spec fn distance(strand: Strand, from: Int, to: Int) -> Int {
  if strand.is_loop and to < from { to + strand.words.size - from } else { to - from }
}

// A reader is only ever held up by one that's touching it, three words on. So a queue is as tight
// as it looks, and no reader waits behind an empty stretch.
pub proof fn only_a_reader_blocks_the_way(strand: Strand, place: Size) {
  require place < strand.readers.size
  claim strand.has_room(place)
    == every other in strand.readers { distance(strand, strand.readers[place].at, other.at) != 3 }
}

// A strand's start is only closed by a reader that's in the way, or to keep a loop from filling.
pub proof fn a_clear_start_can_be_boarded(strand: Strand) {
  spec is_clear = every reader in strand.readers {
    reader.at >= 3 and (not strand.is_loop or distance(strand, reader.at, 0) >= 3)
  }

  spec would_fill = strand.is_loop and 3 * (strand.readers.size + 1) >= strand.words.size
  claim strand.can_board() == (is_clear and not would_fill)
}

// Readers never all block each other, even on a loop.
pub proof fn there_is_no_gridlock(strand: Strand) {
  require strand.readers.size > 0
  claim any place in 0..strand.readers.size { strand.has_room(place) }

  if every place in 0..strand.readers.size { not strand.has_room(place) } {
    // They'd be nose to tail, so the loop's free word would be just ahead of the leader.
    blocked_readers_touch(strand, strand.readers.size - 1)
  }
}

proof fn blocked_readers_touch(strand: Strand, last: Size) {
  require last < strand.readers.size
  require every place in 0..strand.readers.size { not strand.has_room(place) }
  claim strand.readers[last].at + last * footprint == strand.readers[0].at

  if last > 0 { blocked_readers_touch(strand, last - 1) }
}
