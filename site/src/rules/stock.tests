expect [1, 2, 9, 10, 36].map(count => supply_of(count))
  == [:rare, :scarce, :scarce, :plentiful, :plentiful]

test "in a built-in lesson, each bead's words have 36 carriers, 3 and 1" (word: Word) {
  expect word.synonyms().map(synonym => usual.carriers(synonym)) == [36, 3, 1]
}
