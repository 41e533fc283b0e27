// How many carriers a lesson gives each word.
import json { Json }
import ./code { Word }

pub const most_carriers = 36

pub type CarrierCount = Int where 1 <= it <= most_carriers

// A word's shape shows this: a square, a hexagon or a star.
pub type Supply = plentiful | scarce | rare

pub table supply_of(carriers: CarrierCount) -> Supply {
  1     => :rare
  2..=9 => :scarce
  else  => :plentiful
}

claim every count: CarrierCount {
  (supply_of(count) == :rare) == (count == 1) and (supply_of(count) == :plentiful) == (count >= 10)
}

// There's a count for each word, in the order of `Word.all`.
pub data Stock is Json { counts: List<CarrierCount> } where counts.size == 18

pub fn Stock.carriers(self, word: Word) -> CarrierCount { @counts[Int(word)] }

pub fn Stock.supply(self, word: Word) -> Supply { supply_of(@carriers(word)) }

// The built-in lessons' numbers. They're exaggerated, so that a jam is easy to see.
table usual_carriers(word: Word) -> CarrierCount {
  :cug or :auc or :ggc or :cgu or :ccg or :agc => 36
  :cuc or :auu or :ggg or :cgg or :cca or :ucc => 3
  :cua or :aua or :gga or :agg or :ccc or :uca => 1
}

pub const usual: Stock = Stock { counts: Word.all.map(word => usual_carriers(word)) }

// Every word has a carrier in any lesson. In a built-in one, it can be swapped for a plentiful
// word.
claim every given: Stock {
  every word: Word { given.carriers(word) >= 1 }
}

claim every word: Word {
  any other: Word {
    other.bead == word.bead and usual.supply(other) == :plentiful
  }
}
