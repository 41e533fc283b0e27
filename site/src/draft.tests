import ./edits
import ./world { Spot }

// A draft with no mistakes but those in its strands.
pub fn draft_of(strands: [StrandDraft]) -> Draft {
  Draft { title: "Mine", hint: "", strands, readers: "30", carriers: List.filled(18, "36") }
}

pub fn strand_of(length: Size, is_loop: Bool = false) -> StrandDraft {
  StrandDraft { letters: List.filled_by(length, k => Word.all[k * 7 % 18].name).join(" "), is_loop }
}

fn good() -> Draft { draft_of([strand_of(3)]) }

fn mistakes(typed: Draft) -> List<Text> {
  found = typed.strands.map(one => typed.strand_mistake(one))
    + Word.all.map(word => typed.carriers_mistake(word))
    + [typed.title_mistake(), typed.hint_mistake(), typed.readers_mistake()]
  found.filter_map(mistake => mistake)
}

fn expect_refused(typed: Draft, explanations: [Text]) {
  expect mistakes(typed) == explanations and typed.to_plan() is none
}

fn expect_accepted(typed: Draft) {
  expect mistakes(typed).is_empty() and typed.to_plan() is not none
}

test "letters are read in threes, whatever their case and spacing, with T as U" {
  letters = each("atcggc ctg\nA GG", "\tAUC\u{a0}GGC\r\nCUG\u{3000}AGG ", "a t c g g c c t g a g g")
  expect StrandDraft { letters }.message()?.words == some([:auc, :ggc, :cug, :agg])
}

test "a message's first mistake is explained" {
  (letters, explanation) = each(
    ("CUG AUG GGC", "Word 2, AUG, isn't one of this cell's words."),
    ("cugggcatgxyzA", "Word 3, AUG, isn't one of this cell's words."),
    ("CUG Gé🧬 GGC", "Word 2, Gé🧬, isn't one of this cell's words."),
    ("CUG GGC AUC AG", "Two letters are left over. Each word has three."),
    ("CUG GGC AUC 🧬", "One letter is left over. Each word has three."),
    ("CUG GGC", "A strand needs at least 3 words, and this has 2."),
    (" ", "A strand needs at least 3 words, and this has 0."),
  )
  expect_refused(draft_of([strand_of(3), StrandDraft { letters }]), [explanation])
}

test "a strand has 3 to 48 words, a loop 12 to 48, and a lesson 96" {
  expect_accepted(draft_of([strand_of(3), strand_of(12, true), strand_of(48), strand_of(33)]))
  expect_refused(draft_of([strand_of(11, true)]), [
    "A loop needs at least 12 words, and this has 11.",
  ])
  expect_refused(draft_of([strand_of(49, each(false, true))]), [
    "A strand has at most 48 words, and this has 49.",
  ])
  expect_refused(
    draft_of([strand_of(48), strand_of(46), strand_of(3)]),
    List.filled(3, "A lesson has at most 96 words in all, and this has 97."),
  )
}

test "a lesson has one to eight strands" {
  count = each(0..=9)
  expect (draft_of(List.filled(count, strand_of(3))).to_plan() is none) == (count is 0 | 9)
}

test "there are 1 to 30 readers" {
  for readers in ["1", "30", " 7 "] { expect_accepted(Draft { ..good(), readers }) }
  for readers in ["0", "31", "2.5", "", "-1", "1e1", "1 2", "99999999999999999999"] {
    expect_refused(Draft { ..good(), readers }, ["Give a whole number from 1 to 30."])
  }
}

test "each word has 1 to 36 carriers" (word: Word) {
  var typed = good()
  for count in [1, 36] {
    typed.carriers[Int(word)] = "{count}"
    expect typed.to_plan()?.stock.carriers(word) == count
  }

  for count in ["0", "37", "2.5", ""] {
    typed.carriers[Int(word)] = count
    expect_refused(typed, ["Give a whole number from 1 to 36."])
    expect typed.carriers_mistake(word) is not none
  }
}

test "a title has 1 to 40 characters and a hint up to 200, however many bytes they take" {
  expect_accepted(Draft { ..good(), title: "🧬".repeat(40), hint: "é".repeat(200) })
  expect Draft { ..good(), title: " x " }.to_plan()?.title == " x "
  for title in ["", "   ", "\u{a0}\u{3000}"] {
    expect_refused(Draft { ..good(), title }, ["Give the lesson a title that isn't all spaces."])
  }

  expect_refused(Draft { ..good(), title: "x".repeat(41) }, [
    "A title has at most 40 characters, and this has 41.",
  ])
  expect_refused(Draft { ..good(), hint: "x".repeat(201) }, [
    "A hint has at most 200 characters, and this has 201.",
  ])
}

test "a draft is refused exactly when a mistake is explained" (
  title: Text,
  readers: u8,
  strands: [(u8, Bool); 8],
  count: u8,
) {
  typed = Draft {
    ..draft_of(
      strands[..1 + count % 8].map(((length, is_loop)) => strand_of(length % 51, is_loop))
    ),
    title,
    readers: "{readers % 32}",
  }

  expect (typed.to_plan() is none) == not mistakes(typed).is_empty()
}

test "a draft has the cell's swaps, cuts, joins and loops, in the order of the strands' names" {
  var edited = World(:rare_word)
  edits.swap_word(edit edited, Spot { track: 1, word: 0 }, :gga)
  edits.cut(edit edited, Spot { track: 0, word: 10 })
  edits.join(edit edited, 1, 0)
  edits.cut(edit edited, Spot { track: 0, word: 36 })
  edits.join(edit edited, 1, 1)
  expect edited.tracks.map(track => track.name) == ["B", "C", "A"]

  made = Draft("Title", "Hint", edited).to_plan() else panic("a cell is within the limits")
  expect made.messages.map(one => (one.words.size, one.words[0], one.is_loop))
    == [(4, :auc, false), (36, :gga, false), (20, :cug, true)]
  expect (made.title, made.hint, made.readers) == ("Title", "Hint", 19)
    and made.stock == stock.usual
}
