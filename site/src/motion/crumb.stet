// A bead from a chain that will never be finished. It scatters and dissolves.
import math { tau }
import random { Rng }
import shading { Vec2, direction }
import ./cell { tick }
import ./tail { Link }

// `left` runs down from 1 to 0.
pub data Crumb { link: Link, velocity: Vec2, left: F32 = 1 }

pub fn Crumb.new(link: Link, edit rng: Rng) -> Crumb {
  (turn, speed) = rng.float32_pair()
  Crumb { link, velocity: direction(turn * tau) * (0.5 + speed * 1.5) }
}

pub fn Crumb.step(edit self) {
  @link.at += @velocity * (@left * tick)
  @left -= tick / 2.5
}
