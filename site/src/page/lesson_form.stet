// The form in which a teacher writes her own lesson. It works on a draft, and never on the cell.
import browser
import icons { Icon }
import ../draft { Draft, StrandDraft }
import ../plan { Plan }
import ../rules/code { Word }
import ../rules/stock { Supply }
import ../track { most_strands }
import ./address
import ./session
import ./word_tile { WordTile }

data Copied { lesson: Plan, url: Text, said: Text }

pub view LessonForm(on.start: Plan, on.cancel) {
  var typed = Draft(session.setup.title(), session.setup.hint(), session.world)
  live written = @typed.to_plan()
  live is_full = @typed.strands.size == most_strands

  // A word's shape goes by the number in the form, and it has none while that's a mistake.
  live supplies =
    @typed.carriers.map(field => draft.carrier_count(field).map(count => stock.supply_of(count)))

  // The link is only shown for as long as the form still has the lesson that it holds.
  var copied: Copied? = none

  action copy_link(own: Plan) {
    restart if running

    url = address.link_to(own)
    @copied = Copied { lesson: own, url, said: "Here's the link." }
    if await Clipboard.write(url) {
      @copied = Copied { lesson: own, url, said: "The link has been copied." }
    } else {
      @copied = Copied {
        lesson: own,
        url,
        said: "The browser wouldn't copy the link, so copy it from here.",
      }
    }
  }

  fn add_strand() {
    @typed.add_strand()
    Window.focus("message-{@typed.strands.size - 1}")
  }

  fn remove_strand(index: Size) {
    _ = @typed.strands.remove(index)
    Window.focus("add-strand")
  }

  <form class="lesson-form" on.submit={if @written is some(own) { on.start(own) }}>
    <h2>"Make a lesson"</h2>
    <div class="fields">
      <div>
        <label for="title">"Title"</label>
        <Line id="title" text={edit @typed.title} mistake={@typed.title_mistake()}/>
      </div>
      <div>
        <label for="hint">"Hint"</label>
        <Lines id="hint" text={edit @typed.hint} mistake={@typed.hint_mistake()}/>
      </div>
      <fieldset>
        <legend>"Strands"</legend>
        <p class="muted">
          "Letters are read in threes, and T is read as U. The words are listed under Carriers."
        </p>
        // Each has a Remove of its own, so Stet drops a double click's second half on the next
        // one's.
        for index, strand in @typed.strands {
          <Strand
            index={index}
            typed={edit @typed.strands[index]}
            mistake={@typed.strand_mistake(strand)}
            supplies={@supplies}
            is_alone={@typed.strands.size == 1}
            on.remove={remove_strand(index)}
          />
        }
        <div class="row">
          <button id="add-strand" type="button" disabled={@is_full} on.click={add_strand()}>
            <Icon name={icons.plus}/>"Add a strand"
          </button>
          if @is_full {
            <small class="muted">"The cell only has room for eight."</small>
          }
        </div>
      </fieldset>
      <div>
        <label for="readers">"Readers"</label>
        <Line
          id="readers"
          inputmode="numeric"
          text={edit @typed.readers}
          mistake={@typed.readers_mistake()}
        />
      </div>
      <fieldset>
        <legend>"Carriers"</legend>
        <div class="carriers">
          for word in Word.all {
            <div>
              <label for="carriers-{word.name}">
                <WordTile word={word} supply={@supplies[Int(word)]}/>
              </label>
              // allow(old-index): the words never change places.
              <Line
                id="carriers-{word.name}"
                aria-label="Carriers for {word.spelling()}"
                inputmode="numeric"
                text={edit @typed.carriers[Int(word)]}
                mistake={@typed.carriers_mistake(word)}
              />
            </div>
          }
        </div>
      </fieldset>
    </div>
    <footer>
      if @written is none {
        <p class="danger" role="status">"Mend what's marked in red first."</p>
      }
      if @copied is some(shown) and shown.lesson == @written {
        <div class="copied">
          <p role="status">{shown.said}</p>
          <LinkField url={shown.url}/>
        </div>
      }
      <button type="button" class="ghost" on.click={on.cancel()}>"Cancel"</button>
      <button
        type="button"
        disabled={@written is none}
        on.click={if @written is some(own) { copy_link(own) }}
      >
        "Copy link"
      </button>
      <button class="primary" disabled={@written is none}>"Start"</button>
    </footer>
  </form>
}

view Strand(
  index: Size,
  edit typed: StrandDraft,
  mistake: Str?,
  supplies: [Supply?],
  is_alone: Bool,
  on.remove,
) {
  name = track.name_for(index)

  <div class="strand">
    <label for="message-{index}">"Strand {name}"</label>
    <Lines
      id="message-{index}"
      class="letters"
      autocapitalize="characters"
      autocorrect="off"
      spellcheck="false"
      text={edit @typed.letters}
      mistake={mistake}
    />
    if @typed.message() is some(message) {
      <div class="preview">
        for at, word in message.words key at {
          <WordTile word={word} supply={supplies[Int(word)]}/>
        }
      </div>
    }
    <div class="row">
      <label><input type="checkbox" checked={edit @typed.is_loop}/>"{name} is a loop"</label>
      <button type="button" class="ghost small end" disabled={is_alone} on.click={on.remove()}>
        <Icon name={icons.trash_2}/>"Remove {name}"
      </button>
    </div>
  </div>
}

// A tap selects the whole link, since part of one is no use.
view LinkField(url: Str) {
  var field: HTMLInputElement? = none

  <input
    aria-label="Link"
    readonly
    value={url}
    on.mount={@field = element}
    on.click={if @field is some(shown) { shown.select() }}
  />
}

// Numbers are kept as text too, so that whatever was typed stays beside its explanation.
view Line(id: HtmlName, edit text: Text, mistake: Str?, ...input) {
  <input
    id={id}
    autocomplete="off"
    aria-invalid={mistake is not none}
    aria-describedby="{id}-mistake"
    value={edit @text}
    ...
  />
  <Explanation id={id} mistake={mistake}/>
}

view Lines(id: HtmlName, edit text: Text, mistake: Str?, ...textarea) {
  <textarea
    id={id}
    aria-invalid={mistake is not none}
    aria-describedby="{id}-mistake"
    value={edit @text}
    ...
  ></textarea>
  <Explanation id={id} mistake={mistake}/>
}

view Explanation(id: HtmlName, mistake: Str?) {
  <div id="{id}-mistake" class="explanation" aria-live="polite">
    if mistake is some(said) { <small class="mistake danger">{said}</small> }
  </div>
}
