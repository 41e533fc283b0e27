// Where a carrier meets a reader. Once a lesson has started, this is the only way that a chain
// grows.
import ./code { Bead, matches }
import ./fleet { Fleet, only_cargo_changed }
import ./strand { Strand, has_stepped }

pub type Outcome = refused | stepped | finished(chain: List<Bead>)

// Offers a carrier's bead to the reader in this place of the strand's queue.
pub fn deliver(edit fleet: Fleet, carrier: Size, edit strand: Strand, place: Size) -> Outcome {
  require carrier < fleet.carriers.size and place < strand.readers.size
  claim never panics

  // A reader waits until it has room ahead, and a loaded carrier for its very word.
  spec offered = old fleet.carriers[carrier]
  spec is_wanted =
    offered.cargo is not none and offered.kind == old strand.words[strand.readers[place].at]
  claim (result is not :refused) == (is_wanted and old strand.has_room(place))
  claim if result is :refused {
    identical(fleet, old fleet) and identical(strand, old strand)
  }

  claim if result is not :refused { fleet.carriers[carrier].cargo is none }
  claim if result is :finished(chain) { matches(chain, strand.words) }

  // One bead moves one reader on by one word, and nothing else changes.
  claim strand.words == old strand.words and strand.is_loop == old strand.is_loop
  claim only_cargo_changed(old fleet.carriers, fleet.carriers, carrier)
  claim fleet.stock == old fleet.stock
  claim if result is :stepped { has_stepped(old strand.readers, strand.readers, place) }
  claim if result is :finished(_) {
    old strand.readers[place].at == strand.words.size - 1
      and place == 0
      and strand.readers == old strand.readers[1..]
  }

  if fleet.carriers[carrier].kind != strand.word_under(place) { return :refused }
  if fleet.carriers[carrier].cargo is none or not strand.has_room(place) { return :refused }

  bead = fleet.unload(carrier) else panic("the carrier is loaded")
  chain = strand.advance(place, bead) else return :stepped
  :finished(chain)
}
