// The tag that follows each strand, with its name and how its traffic is flowing.
import browser
import shading { Vec2, vec2 }
import ../world { Spot }
import ./session
import ./tag_layout { Layout }
import ./viewport

data Tag { name: Text, rate: Int, stuck: Int }

live tags = session.world.tracks.map(track => Tag {
  name: track.name,
  rate: track.tally.chains_a_minute(),
  stuck: track.strand.readers.count(reader => session.world.ribosomes[reader.id].is_stuck()),
})

// Every tag gets room for the longest that it could be, so that none moves when a number changes.
var longest = Vec2.zero()

var last_choices = List<Size>()

live layout = Layout {
  ropes: session.world.tracks.map(track => track.rope),
  home: session.world.cell,
  lens: viewport.current,
  size: @longest,
}

live places = @layout.arrange(@last_choices)
live choices = @places.map(place => place.choice)

task remember_choices {
  restart on @choices

  @last_choices = @choices
}

fn measure(specimen: HTMLElement) {
  ResizeObserver(_ => {
    box = specimen.get_bounding_client_rect()
    @longest = vec2(F32(box.width), F32(box.height)) + 2.0
  }).observe(specimen)
}

// Opens the card on the word that has the fewest carriers, which gives the keyboard a way in.
fn pick_rarest(track: Size) {
  words = session.world.tracks[track].strand.words
  given = session.world.stock()
  word = List.filled_by(words.size, k => k).min_by(k => given.carriers(words[k])) else return
  session.pick(Spot { track, word })
}

pub view Tags() {
  <button class="plain specimen" aria-hidden="true" disabled on.mount={measure(element)}>
    <b>"G"</b>
    <span>"00/min"</span>
    <span>"00 stuck"</span>
  </button>
  <svg class="stems" aria-hidden="true">
    for index, place in @places key index {
      foot = place.foot else continue
      // The line stops at the edge of the shortest tag, so as not to show through the words.
      reach = vec2(1.25, 0.45) * @longest.y
      end = foot.max(place.center() - reach).min(place.center() + reach)
      <line x1={foot.x} y1={foot.y} x2={end.x} y2={end.y}/>
    }
  </svg>
  for index, tag in @tags key tag.name {
    pixel = @places[index].center()
    <button
      class="plain tag"
      style.left="{pixel.x}px"
      style.top="{pixel.y}px"
      data-tip="Find its rarest word, or drag its end with the arrow keys"
      on.click={if session.world.grip is none { pick_rarest(index) } else { session.release() }}
      on.keydown.left.prevent={session.nudge(index, vec2(-1, 0))}
      on.keydown.right.prevent={session.nudge(index, vec2(1, 0))}
      on.keydown.up.prevent={session.nudge(index, vec2(0, -1))}
      on.keydown.down.prevent={session.nudge(index, vec2(0, 1))}
      on.keydown.escape={session.hold(none)}
      on.blur={session.hold(none)}
    >
      <b>{tag.name}</b>
      <span class="rate">"{tag.rate}/min"</span>
      if tag.stuck > 0 { <span class="stuck">"{tag.stuck} stuck"</span> }
    </button>
  }
}

pub view Total() {
  live rate = @tags.sum(tag => tag.rate)

  <p class="total"><b>{@rate.with_noun("chain", "chains")}</b>" a minute"</p>
}
