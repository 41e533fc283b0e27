import ./edits
import ./motion/cell { either_cell }
import ./plan { plan_of }
import ./world { Spot }

test "a lesson isn't edited until a student changes it, even if it was written with a loop" {
  given = each(Setup.built_in(:rivals), Setup.written(plan_of("20 (14)")))
  var played = given.begin(either_cell())
  expect not given.was_edited(played.tracks)

  spot = Spot { track: 1, word: 0 }
  match each(0..4) {
    0 => edits.swap_word(edit played, spot, played.word_at(spot).synonyms()[2])
    1 => edits.cut(edit played, Spot { track: 0, word: 5 })
    2 => edits.join(edit played, 0, 0)
    else =>
      edits.cut(edit played, Spot { track: 1, word: if given is :written(_) { 0 } else { 5 } })
  }

  expect given.was_edited(played.tracks)
}
