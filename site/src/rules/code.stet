// A small part of the genetic code: six beads (amino acids), with three words (codons) for each.
import json { Json }

pub table Bead | is_oily: Bool {
  leucine      | true
  isoleucine   | true
  glycine      | false
  arginine     | false
  proline      | false
  serine       | false
}

// The meanings are the real ones.
pub table Word | bead: Bead {
  cug          | :leucine
  cuc          | :leucine
  cua          | :leucine
  auc          | :isoleucine
  auu          | :isoleucine
  aua          | :isoleucine
  ggc          | :glycine
  ggg          | :glycine
  gga          | :glycine
  cgu          | :arginine
  cgg          | :arginine
  agg          | :arginine
  ccg          | :proline
  cca          | :proline
  ccc          | :proline
  agc          | :serine
  ucc          | :serine
  uca          | :serine
}

pub Word is Json

pub fn Word.spelling(self) -> Text { @name.upper_ascii() }

pub fn Bead.words(self) -> List<Word> { Word.all.filter(word => word.bead == self) }

// The words that mean the same bead, including this one.
pub fn Word.synonyms(self) -> List<Word> { @bead.words() }

// Reads words such as "CUG AGG". It's none if any of them isn't in the code.
pub fn parse(message: Str) -> List<Word>? {
  var words = List<Word>()
  for spelling in message.words() { words.push(try Word.from_name(spelling.lower_ascii())) }
  words
}

// Whether a chain has one bead for each word, and each is the bead that its word means.
pub fn matches(chain: [Bead], words: [Word]) -> Bool {
  claim result
    == (chain.size == words.size and every k in 0..chain.size { chain[k] == words[k].bead })

  chain == words.map(word => word.bead)
}
