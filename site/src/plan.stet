// A lesson that a teacher has written. Its limits are on its types, so one that breaks them can't
// be made, whether by the form or from a link.
import json { Json }
import ./motion/cell { Cell }
import ./motion/packing { Need }
import ./motion/rope { Rope }
import ./rules/code { Word }
import ./rules/stock { Stock }
import ./rules/strand { Strand, footprint }
import ./track { Track, longest_strand, most_strands, shortest_loop }

pub const longest_title = 40
pub const longest_hint = 200
pub const most_words = 96

pub type Title = Text where it.char_count() <= longest_title and not is_all_spaces(it)
pub type Hint = Text where it.char_count() <= longest_hint
pub type ReaderCount = Int where 1 <= it <= 30

pub data Message is Json { words: List<Word>, is_loop: Bool }
  where (if is_loop { shortest_loop } else { footprint }) <= words.size <= longest_strand

pub data Plan is Json {
  title: Title,
  hint: Hint,
  messages: List<Message>,
  readers: ReaderCount,
  stock: Stock,
} where 1 <= messages.size <= most_strands and words_in(messages) <= most_words

pub fn is_all_spaces(text: Str) -> Bool { text.chars.all(letter => letter.is_space()) }

pub fn words_in(messages: [Message]) -> Int { messages.sum(message => message.words.size) }

// The strands start with no readers on them.
pub fn Plan.tracks(self, home: Cell) -> List<Track> {
  needs = @messages.map(message => Need { length: message.words.size, is_ring: message.is_loop })
  knots = packing.arrange(needs, home)
  var laid = List<Track>()
  for index, message in @messages {
    var next = Track {
      name: track.name_for(index),
      strand: Strand(message.words),
      rope: Rope(knots[index]),
    }

    if message.is_loop { next.close() }
    laid.push(next)
  }

  laid
}
