// A carrier is a clover leaf. It wears its word's shape at its foot, and holds its bead on top.
import shading { Quad, Rgb, Rgba, Vec2, mix, vec2, white }
import ../motion/swarm { Swarm }
import ../rules/stock { Supply }
import ./ink { Figure, distance_to_line, over, solid }
import ./words

// How far above its foot a carrier holds its bead, when it's at full size.
const bead_height: F32 = 0.85

// `load` is 1 with a bead and 0 without, and grows while the carrier reloads.
pub data Clover { at: Vec2, up: Vec2, color: Rgb, supply: Supply, load: F32, forward: F32 }

pub fn clovers(swarm: Swarm) -> List<Clover> {
  List.filled_by(swarm.swimmers.size, id => {
    (swimmer, carrier) = (swarm.swimmers[id], swarm.fleet.carriers[id])
    load: F32 = if carrier.cargo is not none {
      1
    } else if swimmer.errand is :reloading(done) {
      done
    } else {
      0
    }

    color = ink.bead_color(carrier.kind.bead)
    Clover {
      at: swimmer.at,
      up: swimmer.up,
      color,
      supply: swarm.fleet.stock.supply(carrier.kind),
      load,
      forward: swimmer.forward,
    }
  })
}

// Idle carriers are smaller and fainter, as if they were deeper in the cell.
fn Clover.scale(self) -> F32 { mix(0.66, 1, @forward) }

pub Clover is Figure {
  fn quad(self) -> Quad { Quad.stroke(@at, @at + @up * (bead_height * @scale()), 0.4) }

  fn color_at(self, pixel: Vec2, blur: F32) -> Rgba {
    (offset, edge) = ((pixel - @at) / @scale(), blur / @scale())
    at = ink.upright(offset, @up)
    stem = distance_to_line(at, Vec2.zero(), vec2(0, bead_height - 0.2))
    leaves = ((vec2(at.x.abs(), at.y) - vec2(0.15, 0.4)).length() - 0.1).abs()
    cup = max(((at - vec2(0, bead_height)).length() - 0.19).abs(), at.y - bead_height + 0.04)
    body = solid(@color.mix(white, 0.2), min(stem, min(leaves, cup)) - 0.04, edge)
    badge_color = if @supply == :plentiful { @color } else { white }
    badge = solid(badge_color, words.shape(@supply, at / 0.38) * 0.38, edge)
    bead = ink.glass_bead(@color, offset - @up * bead_height, 0.23 * @load, edge)
    over(bead * mix(0.8, 1, @forward), over(badge, body) * mix(0.3, 1, @forward))
  }
}
