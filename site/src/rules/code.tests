expect Word.agg.spelling() == "AGG"
expect Word.agg.synonyms() == [:cgu, :cgg, :agg]
expect parse("CUG AGG") == some([:cug, :agg])
expect parse("CUG XYZ") is none

expect matches([:leucine, :arginine], [:cua, :cgg])
expect not matches([:arginine, :leucine], [:cua, :cgg])
expect not matches([:leucine], [:cua, :cgg])

test "each word means what it does in the standard genetic code" (word: Word) {
  real_codons = match word.bead {
    :leucine => "UUA UUG CUU CUC CUA CUG"
    :isoleucine => "AUU AUC AUA"
    :glycine => "GGU GGC GGA GGG"
    :arginine => "CGU CGC CGA CGG AGA AGG"
    :proline => "CCU CCC CCA CCG"
    :serine => "UCU UCC UCA UCG AGU AGC"
  }

  expect real_codons.contains(word.spelling())
}
