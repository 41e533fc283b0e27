// Rings and dotted lines that explain the traffic, and show what a tap would do.
import shading { Quad, Rgb, Rgba, Vec2, fract, white }
import ../edits
import ../world { Spot, World }
import ./ink { Figure }
import ./threads { Thread }

// What the student is attending to.
pub type Focus = nothing | word(Spot) | gap(before: Spot) | ends(track: Size)

pub data Halo { at: Vec2, radius: F32, color: Rgba }

pub fn halos(world: World, focus: Focus) -> List<Halo> {
  var found = ripples(world)
  if focus is :word(spot) { found.append(rings(world, spot)) }

  // The keyboard has no pointer to show where a strand is being dragged to.
  if world.grip is some(held) {
    found.push(Halo { at: held.goal, radius: 0.4, color: white.opaque() })
  }

  found
}

// A ring on the word, and one on each of its carriers.
fn rings(world: World, spot: Spot) -> List<Halo> {
  word = world.word_at(spot)
  var found: List<Halo> = [Halo { at: world.position(spot), radius: 0.85, color: white.opaque() }]
  for id, swimmer in world.swarm.swimmers {
    if world.swarm.fleet.carriers[id].kind != word { continue }
    found.push(Halo {
      at: swimmer.at + swimmer.up * 0.35,
      radius: 0.7,
      color: ink.bead_color(word.bead).with_alpha(0.7),
    })
  }

  found
}

// The words where a jam starts: the reader has room ahead, but has waited long for a carrier.
fn bottlenecks(world: World) -> List<Spot> {
  var found = List<Spot>()
  for index, track in world.tracks {
    for reader in track.strand.readers {
      if world.ribosomes[reader.id].is_starved() {
        found.push(Spot { track: index, word: reader.at })
      }
    }
  }

  found
}

// A reader at a bottleneck calls out, in the color of the bead that it needs.
fn ripples(world: World) -> List<Halo> {
  spread = fract(world.time() * 0.7)
  bottlenecks(world).map(spot => {
    color = ink.bead_color(world.word_at(spot).bead).with_alpha((1 - spread).powi(2))
    Halo { at: world.position(spot), radius: 0.8 + spread * 2, color }
  })
}

// Dotted lines from each bottleneck to the few carriers that could clear it.
pub fn tethers(world: World) -> List<Thread> {
  var found = List<Thread>()
  for spot in bottlenecks(world) {
    word = world.word_at(spot)
    if world.stock().supply(word) == :plentiful { continue }
    for id, swimmer in world.swarm.swimmers {
      if world.swarm.fleet.carriers[id].kind != word { continue }
      color = ink.bead_color(word.bead).with_alpha(0.7)
      found.push(Thread {
        from: world.position(spot),
        to: swimmer.at,
        radius: 0.05,
        color,
        is_dotted: true,
      })
    }
  }

  found
}

// A line where a cut would fall, or between the ends that would be joined.
pub fn guide(world: World, focus: Focus) -> List<Thread> {
  if world.grip is some(held) and edits.partner(world, held) is some(back) {
    return [bridge(world, held.spot.track, back)]
  }

  match focus {
    :gap(spot) => [blade(world, spot)]
    :ends(track) if world.tracks[track].strand.is_loop => [blade(world, Spot { track, word: 0 })]
    :ends(track) => [bridge(world, track, track)]
    else => []
  }
}

fn blade(world: World, before: Spot) -> Thread {
  rope = world.tracks[before.track].rope
  along = F32(world.tracks[before.track].cut_point(before.word)) - 0.5
  reach = rope.up(along) * 1.5
  Thread {
    from: rope.point(along) - reach,
    to: rope.point(along) + reach,
    radius: 0.07,
    color: white.opaque(),
  }
}

fn bridge(world: World, front: Size, back: Size) -> Thread {
  knots = world.tracks[front].rope.knots
  Thread { from: knots[knots.size - 1], to: world.tracks[back].rope.knots[0], is_dotted: true }
}

pub Halo is Figure {
  fn quad(self) -> Quad { Quad.square(@at, @radius + 0.2) }

  fn color_at(self, pixel: Vec2, blur: F32) -> Rgba {
    ink.solid(@color.rgb(), ((pixel - @at).length() - @radius).abs() - 0.045, blur) * @color.a
  }
}
