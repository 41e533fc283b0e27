// A finished chain, which curls up and drifts away. Its beads alone decide the shape that it ends
// in, so two strands that differ only in synonyms make the same curl.
import math { pi }
import shading { Vec2, direction, exp, mix, smoothstep, vec2 }
import ../rules/code { Bead }
import ./cell { Cell, tick }
import ./rope { average }
import ./tail { Link, bead_spacing }

pub const lifetime: F32 = 70

// `headings` has the angle from each bead to the next, and `folded` has the angles that it's
// curling toward.
pub type Curl {
  pub readonly beads: List<Bead>,
  pub readonly center: Vec2,
  pub readonly age: F32 = 0,
  push: Vec2,
  headings: List<F32>,
  folded: List<F32>,
}

// It starts in the shape that its tail had, and `push` sends it clear of the strand.
pub fn Curl.new(links: [Link], push: Vec2 = Vec2.zero()) -> Curl {
  beads = links.map(link => link.bead)
  var headings = List<F32>(), heading: F32 = 0
  for k in 1..links.size {
    heading += cell.angle_between(direction(heading), links[k].at - links[k - 1].at)
    headings.push(heading)
  }

  folded = fold(beads).map(angle => angle + headings[hinge(beads)])
  Curl { beads, center: average(links.map(link => link.at)), push, headings, folded }
}

// Proline puts a kink in a real chain. Here the first one divides the chain into two coils.
fn hinge(beads: [Bead]) -> Size { beads[..beads.size - 1].find(:proline) else 0 }

fn fold(beads: [Bead]) -> List<F32> {
  middle = hinge(beads)
  coil(beads[..middle]) + [0] + coil(beads[middle + 2..].reversed()).reversed()
}

// The headings of a spiral, from its tip outward. Oily beads hide from the water, and wind tighter.
fn coil(beads: [Bead]) -> List<F32> {
  var headings = List<F32>(), area: F32 = 0.25, turned: F32 = 0
  for bead in beads {
    headings.push(turned)
    area += bead_spacing * (if bead.is_oily { 0.45 } else { 0.7 })
    turned += bead_spacing / (area / pi).sqrt()
  }

  headings.map(heading => turned - heading)
}

// The cell's fluid streams slowly around its edge, and takes the curls with it.
pub fn Curl.step(edit self, home: Cell) {
  @age += tick
  eagerness = min(@age * 0.25, 0.8) * tick
  for k in 0..@headings.size { @headings[k] = mix(@headings[k], @folded[k], eagerness) }

  outward = (@center / home.half_size() / home.half_size()).normalize_or_zero()
  drifted = @center
    + (outward.perpendicular() * min(@age * 0.1, 0.9) + outward * 0.6 + @push * exp(-@age / 5))
      * tick
  @center = drifted.mix(home.confine(drifted, 2.3), 0.1)
}

pub fn Curl.keep_away(edit self, from: Vec2, room: F32) {
  apart = @center - from
  if apart.length_squared() < room * room {
    @center += apart.normalize_or_zero() * ((room - apart.length()) * 0.6 * tick)
  }
}

// It sinks into the distance as it ages, and at last out of sight.
pub fn Curl.scale(self) -> F32 {
  mix(1, 0.75, @age / lifetime) * smoothstep(lifetime, lifetime - 4, @age)
}

pub fn Curl.links(self) -> List<Link> {
  var points: List<Vec2> = [Vec2.zero()]
  for k, heading in @headings {
    points.push(points[k] + direction(heading + @age * 0.1) * bead_spacing)
  }

  (middle, scale) = (average(points), @scale())
  List.filled_by(@beads.size, k => Link {
    bead: @beads[k],
    at: @center + (points[k] - middle) * scale,
  })
}
