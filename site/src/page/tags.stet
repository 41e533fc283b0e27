// The tag that follows each strand, with its name and how its traffic is flowing.
import shading { Vec2, vec2 }
import ../motion/rope { Rope }
import ../world { Spot }
import ./session
import ./viewport

data Tag { name: Text, pixel: Vec2, rate: Int, stuck: Int }

live tags = session.world.tracks.map(track => Tag {
  name: track.name,
  pixel: viewport.current.to_pixel(anchor(track.rope)),
  rate: track.tally.chains_a_minute(),
  stuck: track.strand.readers.count(reader => session.world.ribosomes[reader.id].is_stuck()),
})

// A tag goes on the side where there are no chains: inside a loop, or else under the strand.
fn anchor(shape: Rope) -> Vec2 {
  along = min(F32(shape.knots.size - 1) / 2, 2.5)
  if shape.is_linked {
    shape.center()
  } else {
    shape.point(along) - shape.up(along) * vec2(3.6, 2.3)
  }
}

// Opens the card on the word that has the fewest carriers, which gives the keyboard a way in.
fn pick_rarest(track: Size) {
  words = session.world.tracks[track].strand.words
  word = List.filled_by(words.size, k => k).min_by(k => words[k].supply.carriers) else return
  session.pick(Spot { track, word })
}

pub view Tags() {
  for index, tag in @tags key tag.name {
    <button
      class="plain tag"
      style.left="{tag.pixel.x}px"
      style.top="{tag.pixel.y}px"
      data-tip="Find its rarest word"
      on.click={pick_rarest(index)}
    >
      <b>{tag.name}</b>
      <span class="rate">"{tag.rate}/min"</span>
      if tag.stuck > 0 { <span class="stuck">"{tag.stuck} stuck"</span> }
    </button>
  }
}

pub view Total() {
  live rate = @tags.sum(tag => tag.rate)

  <p class="total"><b>{@rate.with_noun("chain", "chains")}</b>" a minute"</p>
}
