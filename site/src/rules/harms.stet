// What would spoil the traffic for someone watching it, and the proofs that it can't happen.
import ./strand { Strand, footprint }

// Whether a reader at `at` is on or next to this word. A loop's ends are next to each other.
spec fn covers(strand: Strand, at: Int, word: Int) -> Bool {
  apart = (at - word).abs()
  apart <= 1 or (strand.is_loop and apart == strand.words.size - 1)
}

pub proof fn no_word_is_under_two_readers(strand: Strand, one: Size, other: Size, word: Size) {
  require one < other < strand.readers.size and word < strand.words.size
  claim not (covers(strand, strand.readers[one].at, word)
    and covers(strand, strand.readers[other].at, word))
}

// Readers never all block each other, even on a loop.
pub proof fn there_is_no_gridlock(strand: Strand) {
  require strand.readers.size > 0
  claim any place in 0..strand.readers.size { strand.has_room(place) }

  if every place in 0..strand.readers.size { not strand.has_room(place) } {
    // They'd be nose to tail, so the loop's free word would be just ahead of the leader.
    blocked_readers_touch(strand, strand.readers.size - 1)
  }
}

proof fn blocked_readers_touch(strand: Strand, last: Size) {
  require last < strand.readers.size
  require every place in 0..strand.readers.size { not strand.has_room(place) }
  claim strand.readers[last].at + last * footprint == strand.readers[0].at

  if last > 0 { blocked_readers_touch(strand, last - 1) }
}
