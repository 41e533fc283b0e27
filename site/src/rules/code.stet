// A small part of the genetic code: six beads (amino acids), with three words (codons) for each.

pub table Bead | is_oily: Bool {
  leucine      | true
  isoleucine   | true
  glycine      | false
  arginine     | false
  proline      | false
  serine       | false
}

// How many carriers the cell has for a word.
pub table Supply | carriers: Size {
  plentiful      | 36
  scarce         | 3
  rare           | 1
}

// The meanings are the real ones. The supplies are exaggerated, so that a jam is easy to see.
pub table Word | bead: Bead  | supply: Supply {
  cug          | :leucine    | :plentiful
  cuc          | :leucine    | :scarce
  cua          | :leucine    | :rare
  auc          | :isoleucine | :plentiful
  auu          | :isoleucine | :scarce
  aua          | :isoleucine | :rare
  ggc          | :glycine    | :plentiful
  ggg          | :glycine    | :scarce
  gga          | :glycine    | :rare
  cgu          | :arginine   | :plentiful
  cgg          | :arginine   | :scarce
  agg          | :arginine   | :rare
  ccg          | :proline    | :plentiful
  cca          | :proline    | :scarce
  ccc          | :proline    | :rare
  agc          | :serine     | :plentiful
  ucc          | :serine     | :scarce
  uca          | :serine     | :rare
}

// Every word has a carrier, and any word can be swapped for a plentiful one.
claim every word: Word { word.supply.carriers >= 1 }

claim every word: Word {
  any other: Word { other.bead == word.bead and other.supply == :plentiful }
}

pub fn Word.spelling(self) -> Text { @name.upper_ascii() }

// The words that mean the same bead, including this one.
pub fn Word.synonyms(self) -> List<Word> { Word.all.filter(other => other.bead == @bead) }

// Reads words such as "CUG AGG". It's none if any of them isn't in the code.
pub fn parse(message: Str) -> List<Word>? {
  var words = List<Word>()
  for spelling in message.words() { words.push(try Word.from_name(spelling.lower_ascii())) }
  words
}

// Whether a chain has one bead for each word, and each is the bead that its word means.
pub fn matches(chain: [Bead], words: [Word]) -> Bool {
  claim result
    == (chain.size == words.size and every k in 0..chain.size { chain[k] == words[k].bead })

  chain == words.map(word => word.bead)
}
