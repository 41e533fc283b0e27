// A station is a slowly turning wheel of beads, set into the membrane.
import math { tau }
import shading { Quad, Rgb, Rgba, Vec2, cos, direction, round }
import ../motion/station { Station, radius }
import ../rules/code { Bead }
import ./ink { Figure, glass_bead, over }

pub data Wheel { at: Vec2, color: Rgb, turn: F32 }

pub fn wheels(stations: [Station], time: F32) -> List<Wheel> {
  Bead.all.map(bead => Wheel {
    at: stations[Int(bead)].at,
    color: ink.bead_color(bead),
    turn: time * 0.4,
  })
}

pub Wheel is Figure {
  fn quad(self) -> Quad { Quad.square(@at, 4.5) }

  fn color_at(self, pixel: Vec2, blur: F32) -> Rgba {
    at = pixel - @at
    angle = at.y.atan2(at.x + 1e-6) - @turn
    edge = at.length() - radius - cos(angle * 7) * 0.06
    rim = ink.solid(@color * 0.8, edge.abs() - 0.05, blur)
    bowl = ink.solid(@color * (0.03 + at.length_squared() * 0.16), edge, blur)
    spoke = direction(round(angle * 7 / tau) * tau / 7 + @turn)
    beads =
      over(glass_bead(@color, at, 0.24, blur), glass_bead(@color, at - spoke * 0.65, 0.22, blur))
    over(beads, over(rim, over(bowl, ink.glow(@color * 0.2, at.length(), 4.5))))
  }
}
