// The tag that follows each strand, with its name and how its traffic is flowing.
import browser
import shading { Vec2, vec2 }
import ../world { Spot }
import ./session
import ./tag_layout
import ./viewport

data Tag { name: Text, rate: Int, stuck: Int }

live tags = session.world.tracks.map(track => Tag {
  name: track.name,
  rate: track.tally.chains_a_minute(),
  stuck: track.strand.readers.count(reader => session.world.ribosomes[reader.id].is_stuck()),
})

// Every tag gets room for the longest that it could be, so that none moves when a number changes.
var longest = Vec2.zero()

live places =
  tag_layout.arrange(session.world.tracks.map(track => track.rope), viewport.current, @longest)

fn measure(specimen: HTMLElement) {
  ResizeObserver(_ => {
    box = specimen.get_bounding_client_rect()
    @longest = vec2(F32(box.width), F32(box.height)) + 2.0
  }).observe(specimen)
}

// Opens the card on the word that has the fewest carriers, which gives the keyboard a way in.
fn pick_rarest(track: Size) {
  words = session.world.tracks[track].strand.words
  word = List.filled_by(words.size, k => k).min_by(k => words[k].supply.carriers) else return
  session.pick(Spot { track, word })
}

pub view Tags() {
  <button class="plain specimen" aria-hidden="true" disabled on.mount={measure(element)}>
    <b>"G"</b>
    <span>"00/min"</span>
    <span>"00 stuck"</span>
  </button>
  for index, tag in @tags key tag.name {
    pixel = @places[index].center()
    <button
      class="plain tag"
      style.left="{pixel.x}px"
      style.top="{pixel.y}px"
      data-tip="Find its rarest word"
      on.click={pick_rarest(index)}
    >
      <b>{tag.name}</b>
      <span class="rate">"{tag.rate}/min"</span>
      if tag.stuck > 0 { <span class="stuck">"{tag.stuck} stuck"</span> }
    </button>
  }
}

pub view Total() {
  live rate = @tags.sum(tag => tag.rate)

  <p class="total"><b>{@rate.with_noun("chain", "chains")}</b>" a minute"</p>
}
