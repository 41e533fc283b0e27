// The card that opens on a word, and offers its synonyms or the words that it can be mutated to.
import icons { Icon }
import widgets/floating
import ../rules/code { Bead, Word }
import ../world { Spot }
import ./session
import ./viewport
import ./word_tile { WordTile }

var swaps_throughout = true

pub view Picker(spot: Spot) {
  // The card stays where it opened, so that its buttons hold still while the strand sways.
  var anchor = viewport.current.to_pixel(session.world.position(spot)).to_f64()

  // The word's own button has the focus to begin with, but mustn't take it from the arrows.
  var has_stepped = false
  var is_mutating = false
  live word = session.world.word_at(spot)
  live repeats = session.world.tracks[spot.track].strand.words.count(other => other == @word)

  fn step(words: Int) {
    @has_stepped = true
    session.pick_neighbor(words)
  }

  <floating.Panel
    id="picker"
    anchor={:point(@anchor.x, @anchor.y)}
    placement={floating.Placement { align: :center, gap: 44 }}
  >
    <div
      class="picker"
      role="dialog"
      aria-label={if @is_mutating { "Mutations" } else { "Synonyms" }}
      on.keydown.escape={session.pick(none)}
    >
      <header>
        <hgroup>
          <h2>"{@word.spelling()} means {@word.bead.name}"</h2>
          <p>"Word {spot.word + 1} of strand {session.world.tracks[spot.track].name}"</p>
        </hgroup>
        <button class="ghost icon small" aria-label="Previous word" on.click={step(-1)}>
          <Icon name={icons.chevron_left}/>
        </button>
        <button class="ghost icon small" aria-label="Next word" on.click={step(1)}>
          <Icon name={icons.chevron_right}/>
        </button>
      </header>
      if @is_mutating {
        <Mutations from={@word.bead} on.choose={session.mutate(spot, value)}/>
      } else {
        <div class="synonyms">
          for synonym in @word.synonyms() {
            <Synonym
              word={synonym}
              aria-pressed={synonym == @word}
              autofocus={synonym == @word and not @has_stepped}
              on.click={session.swap_word(spot, synonym, @swaps_throughout)}
            />
          }
          if @repeats > 1 {
            <label>
              <input type="checkbox" checked={edit @swaps_throughout}/>
              "Swap all {@repeats} on this strand"
            </label>
          }
        </div>
      }
      <footer>
        <button
          class="ghost small"
          aria-pressed={@is_mutating}
          on.click={@is_mutating = not @is_mutating}
        >
          <Icon name={icons.dna}/>"Mutate"
        </button>
        <button class="ghost small" on.click={session.cut(spot)}>
          <Icon name={icons.scissors}/>"Cut before it"
        </button>
        <button class="ghost small" on.click={session.toggle_loop(spot.track)}>
          <Icon name={icons.circle_dashed}/>
          if session.world.tracks[spot.track].strand.is_loop {
            "Open the loop"
          } else {
            "Make a loop"
          }
        </button>
      </footer>
    </div>
  </floating.Panel>
}

view Synonym(word: Word, ...button) {
  live free = session.world.swarm.free_carriers(word).size

  <button class="synonym" ...>
    <WordTile word={word} supply={session.world.stock().supply(word)}/>
    <span>{session.world.stock().carriers(word).with_noun("carrier", "carriers")}</span>
    <small class="muted">"{@free} free"</small>
  </button>
}

// The words of the other colors, with a column for each. The focus starts just before them, so that
// a second Enter on Mutate chooses nothing.
view Mutations(from: Bead, on.choose: Word) {
  live given = session.world.stock()

  <div class="mutations" role="group" aria-label="Words of other colors" tabindex="-1" autofocus>
    for bead in Bead.all {
      if bead == from { continue }
      <div role="group" aria-label={bead.name}>
        <h3>{bead.name}</h3>
        for word in bead.words() {
          <button class="mutation" on.click={on.choose(word)}>
            <WordTile word={word} supply={@given.supply(word)}/>
            <span>{@given.carriers(word).with_noun("carrier", "carriers")}</span>
          </button>
        }
      </div>
    }
  </div>
}
