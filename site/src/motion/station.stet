// The stations (synthetases) where carriers reload. Each bead has one, on the membrane.
import shading { Vec2, direction, fract, vec2 }
import ../rules/code { Bead }
import ./cell { Cell }

pub const radius: F32 = 1.05

pub data Station { at: Vec2, inward: Vec2 }

// A point outside the cell, beyond each bead's station.
table bearing(bead: Bead) -> Vec2 {
  :leucine    => vec2(-26, -14)
  :isoleucine => vec2(0, -20)
  :glycine    => vec2(26, -14)
  :serine     => vec2(26, 14)
  :proline    => vec2(0, 20)
  :arginine   => vec2(-26, 14)
}

pub fn Station.new(bead: Bead, home: Cell) -> Station {
  beyond = home.place(bearing(bead))
  at = home.confine(beyond, 0.1)
  Station { at, inward: (at - beyond).normalize_or_zero() }
}

// Where a carrier's foot rests while it reloads. The carriers fan out like petals, heads inward.
pub fn Station.berth(self, carrier: Size) -> Vec2 {
  angle = (fract(F32(carrier) * 0.618) - 0.5) * 2.4
  @at + @inward.rotate(direction(angle)) * (radius + 1)
}
