// A lesson that a teacher has written. Its limits are on its types, so one that breaks them can't
// be made, whether by the form or from a link.
import json { Json }
import ./motion/cell { Cell }
import ./motion/packing { Need }
import ./motion/rope { Rope }
import ./rules/code { Word }
import ./rules/stock { Stock }
import ./rules/strand { Strand }
import ./track { Track, fewest_words, longest_strand, most_strands }

pub const longest_title = 40
pub const longest_hint = 200
pub const most_words = 96
pub const most_readers = 30

pub type Title = Text where it.char_count() <= longest_title and not is_all_spaces(it)
pub type Hint = Text where it.char_count() <= longest_hint
pub type ReaderCount = Int where 1 <= it <= most_readers

pub data Message is Json { words: List<Word>, is_loop: Bool } where fits_a_strand(words, is_loop)

pub data Plan is Json {
  title: Title,
  hint: Hint,
  messages: List<Message>,
  readers: ReaderCount,
  stock: Stock,
} where fit_a_lesson(messages)

// A record has no `of`, so the form asks these two before it makes a Message or a Plan.
pub fn fits_a_strand(words: [Word], is_loop: Bool) -> Bool {
  fewest_words(is_loop) <= words.size <= longest_strand
}

pub fn fit_a_lesson(messages: [Message]) -> Bool {
  1 <= messages.size <= most_strands and words_in(messages) <= most_words
}

// The limits again, as README.md gives them, so that a slip in one of the code's constants shows.
pub proof fn every_lesson_is_within_the_limits(lesson: Plan, word: Word) {
  claim 1 <= lesson.title.char_count() <= 40 and lesson.hint.char_count() <= 200
  claim 1 <= lesson.readers <= 30 and 1 <= lesson.stock.carriers(word) <= 36
  claim 1 <= lesson.messages.size <= 8 and lesson.messages.sum(message => message.words.size) <= 96
  claim every message in lesson.messages {
    (if message.is_loop { 12 } else { 3 }) <= message.words.size <= 48
  }
}

pub fn is_all_spaces(text: Str) -> Bool { text.chars.all(letter => letter.is_space()) }

pub fn words_in(messages: [Message]) -> Int { messages.sum(message => message.words.size) }

// The strands start with no readers on them.
pub fn Plan.tracks(self, home: Cell) -> List<Track> {
  claim result.size == @messages.size and every index, message in @messages {
    result[index].strand.words == message.words
      and result[index].strand.is_loop == message.is_loop
      and result[index].rope.knots.size == message.words.size
      and result[index].rope.is_ring == message.is_loop
  }

  needs = @messages.map(message => Need { length: message.words.size, is_ring: message.is_loop })
  knots = packing.arrange(needs, home)
  var laid = List<Track>()
  for index, message in @messages {
    var next = Track {
      name: track.name_for(index),
      strand: Strand(message.words),
      rope: Rope(knots[index]),
    }

    if message.is_loop { next.close() }
    laid.push(next)
  }

  laid
}
