// What each thing in the cell is, and a count of its carriers.
import fields { Fields }
import extra/data_table
import ../rules/code { Word }
import ./session
import ./word_tile { WordTile }

pub view Legend() {
  live given = session.world.stock()

  <dl>
    <dt>"Words" <small>"codons"</small></dt>
    <dd>
      "Words of one color are synonyms, and mean the same bead. A word's shape says how many carriers it has: a star has 1, a hexagon 2 to 9, and a square 10 or more. In this lesson, for instance:"
      <div class="row">
        for word in Word.agg.synonyms() {
          <span>
            <WordTile word={word} supply={@given.supply(word)}/>" {@given.carriers(word)}"
          </span>
        }
      </div>
    </dd>
    <dt>"Mutations"</dt>
    <dd>
      "On a word's card, Mutate changes that one word to another color, so its strand makes a different chain. Here, the chains that are still growing change too."
    </dd>
    <dt>"Readers" <small>"ribosomes"</small></dt>
    <dd>
      "They board a strand at its knob, wait at each word for a carrier, and turn red when they're stuck. Between strands they drift in two halves."
    </dd>
    <dt>"Carriers" <small>"transfer RNAs"</small></dt>
    <dd>
      "Each serves one word. It hands over its bead, and swims to the wheel of its color to reload."
    </dd>
    <dt>"Curls" <small>"proteins"</small></dt>
    <dd>"A finished chain curls into a shape that its beads decide."</dd>
    <dt>"Strands" <small>"messenger RNAs"</small></dt>
    <dd>
      "Drag one to move it. Hold its arrow on a knob till a dotted line shows, and drop it to join them. Scroll or pinch to look closer."
    </dd>
    <dt>"Lessons"</dt>
    <dd>
      "Make a lesson starts from the cell as it is now. Set its strands, readers and carriers, and copy its link to hand it out or hand it in. Changes only outlast a reload in a link."
    </dd>
    <dt>"Keyboard"</dt>
    <dd>
      "On a strand's tag, Enter opens its card. The arrow keys drag its end, and Enter then drops it. On the cell itself, + and - zoom, the arrow keys look around, and 0 shows it all."
    </dd>
  </dl>
}

data CensusRow { word: Text, bead: Text, loaded: Int, empty: Int, total: Int }
CensusRow is Fields

fn census_row(word: Word) -> CensusRow {
  carriers = session.world.swarm.fleet.carriers.filter(carrier => carrier.kind == word)
  empty = carriers.count(carrier => carrier.cargo is none)
  CensusRow {
    word: word.spelling(),
    bead: word.bead.name,
    loaded: carriers.size - empty,
    empty,
    total: carriers.size,
  }
}

pub view Census() {
  live columns = [
    data_table.column("word", "Word"),
    data_table.column("bead", "Bead"),
    data_table.column("loaded", "Loaded", sortable: false, numeric: true),
    data_table.column("empty", "Empty", sortable: false, numeric: true),
    data_table.column("total", "In all", numeric: true),
  ]

  // The rows all fit on a first page, where columns are only as wide as their contents.
  live census = data_table.table(Word.all.map(word => census_row(word)), row => row.word, @columns)

  <p class="muted">"Carriers are emptied and reloaded, but the last column never changes."</p>
  <data_table.Table table={@census} label="Carriers" cards={false}/>
}
