// What's typed in the form, and the lesson that it makes once it has no mistakes.
import unicode
import ./plan { Hint, Message, Plan, ReaderCount, Title }
import ./rules/code { Word }
import ./rules/stock { CarrierCount, Stock }
import ./track { fewest_words, longest_strand }
import ./world { World }

// `id` stays with a strand when one above it is removed, which its name doesn't.
pub data StrandDraft { key id: Int = 0, letters: Text = "", is_loop: Bool = false }

// `carriers` has a field for each word, in the order of `Word.all`.
pub data Draft {
  title: Text,
  hint: Text,
  strands: List<StrandDraft>,
  readers: Text,
  carriers: List<Text>,
}

// The cell as it is now, with its strands in the order of their names.
pub fn Draft.new(title: Str, hint: Str, present: World) -> Draft {
  tracks = present.tracks.sorted_by(track => track.name[..])
  Draft {
    title,
    hint,
    strands: List.filled_by(tracks.size, id => StrandDraft {
      id,
      letters: tracks[id].strand.words.map(word => word.spelling()).join(" "),
      is_loop: tracks[id].strand.is_loop,
    }),
    readers: "{present.ribosomes.size}",
    carriers: present.stock().counts.map(count => "{count}"),
  }
}

pub fn Draft.add_strand(edit self) {
  @strands.push(StrandDraft { id: (@strands.last()?.id else 0) + 1 })
}

// It's none while there's a mistake.
pub fn Draft.to_plan(self) -> Plan? {
  messages = @messages()
  counts = @carriers.filter_map(typed => carrier_count(typed))
  if messages.size < @strands.size or counts.size < @carriers.size { return none }
  if not plan.fit_a_lesson(messages) { return none }

  Plan {
    title: try Title.of(@title),
    hint: try Hint.of(@hint),
    messages,
    readers: try reader_count(@readers),
    stock: Stock { counts },
  }
}

// ## Reading the fields

fn reader_count(typed: Str) -> ReaderCount? { ReaderCount.of(try unicode.trim(typed).to_int()) }

pub fn carrier_count(typed: Str) -> CarrierCount? {
  CarrierCount.of(try unicode.trim(typed).to_int())
}

type Misspelling = unknown_word(position: Int, spelling: Text) | left_over(letters: Int)

// Reads letters in threes. Case and white space are ignored, and T is read as U.
fn read_words(typed: Str) -> List<Word> {
  var words = List<Word>(), spelling = ""
  for letter in typed.upper_ascii().replace("T", "U").chars {
    if letter.is_space() { continue }
    spelling.push_char(letter)
    if spelling.char_count() < 3 { continue }
    word = Word.from_name(spelling.lower_ascii())
      else fail Misspelling.unknown_word(words.size + 1, spelling)
    words.push(word)
    spelling.clear()
  }

  if not spelling.is_empty() { fail Misspelling.left_over(spelling.char_count()) }
  words
}

pub fn StrandDraft.message(self) -> Message? {
  words = read_words(@letters) catch Misspelling(_) { return none }
  if plan.fits_a_strand(words, @is_loop) { Message { words, is_loop: @is_loop } } else { none }
}

// Those that have no mistake of their own.
fn Draft.messages(self) -> List<Message> { @strands.filter_map(typed => typed.message()) }

// ## Explaining mistakes

pub fn Draft.title_mistake(self) -> Text? {
  if plan.is_all_spaces(@title) { return "Give the lesson a title that isn't all spaces." }
  length_mistake("A title", @title, plan.longest_title)
}

pub fn Draft.hint_mistake(self) -> Text? { length_mistake("A hint", @hint, plan.longest_hint) }

fn length_mistake(field: Str, typed: Str, most: Int) -> Text? {
  if typed.char_count() <= most { return none }
  "{field} has at most {most} characters, and this has {typed.char_count()}."
}

pub fn Draft.readers_mistake(self) -> Text? {
  if reader_count(@readers) is none { number_mistake(plan.most_readers) } else { none }
}

pub fn Draft.carriers_mistake(self, word: Word) -> Text? {
  if carrier_count(@carriers[Int(word)]) is not none { return none }
  number_mistake(stock.most_carriers)
}

fn number_mistake(most: Int) -> Text { "Give a whole number from 1 to {most}." }

// Too many words in all is explained at every strand, since shortening any of them would help.
pub fn Draft.strand_mistake(self, typed: StrandDraft) -> Text? {
  words = read_words(typed.letters) catch Misspelling(slip) {
    return match slip {
      :unknown_word(position, spelling) =>
        "Word {position}, {spelling}, isn't one of this cell's words."
      :left_over(1) => "One letter is left over. Each word has three."
      :left_over(_) => "Two letters are left over. Each word has three."
    }
  }

  (length, fewest, total) = (words.size, fewest_words(typed.is_loop), plan.words_in(@messages()))
  if length < fewest {
    kind = if typed.is_loop { "loop" } else { "strand" }
    "A {kind} needs at least {fewest} words, and this has {length}."
  } else if length > longest_strand {
    "A strand has at most {longest_strand} words, and this has {length}."
  } else if total > plan.most_words {
    "A lesson has at most {plan.most_words} words in all, and this has {total}."
  } else {
    none
  }
}
