// The cell that everything floats in. Its center is the origin, and a unit is the length of a word.
import random { Rng }
import shading { Vec2, sin, vec2 }

// Everything moves in equal steps, which last for `tick` seconds.
pub const ticks_a_second = 60
pub const tick: F32 = 1 / F32(ticks_a_second)

const half_length: F32 = 23
const half_width: F32 = 12.5
const corner_radius: F32 = 9

// The cell stands on its end if the window is taller than it's wide.
pub data Cell { is_upright: Bool = false }

// Places are written for a cell that's lying down, and this turns them to suit.
pub fn Cell.place(self, at: Vec2) -> Vec2 {
  if @is_upright { vec2(-at.y, at.x) } else { at }
}

// Of the two directions along the cell, the one that's nearer to this one.
pub fn Cell.lengthwise(self, toward: Vec2) -> Vec2 {
  along = @place(vec2(1, 0))
  if toward.dot(along) < 0 { along * -1.0 } else { along }
}

pub fn Cell.half_size(self) -> Vec2 { @place(vec2(half_length, half_width)).abs() }

// How far inside the membrane a point is. It's negative outside, and levels off deep inside.
pub fn Cell.depth(self, at: Vec2) -> F32 { corner_radius - @beyond_core(at).length() }

// The nearest point that's at least `margin` inside the membrane.
pub fn Cell.confine(self, at: Vec2, margin: F32) -> Vec2 {
  excess = margin - @depth(at)
  if excess > 0 { at - @beyond_core(at).normalize_or_zero() * excess } else { at }
}

// The cell is all that lies within `corner_radius` of a rectangle, which is its core.
fn Cell.beyond_core(self, at: Vec2) -> Vec2 {
  core = @half_size() - corner_radius
  at - at.min(core).max(core * -1.0)
}

// A slow swell. It averages out to nothing, so things sway and stay near where they were put.
pub fn current(at: Vec2, time: F32) -> Vec2 {
  vec2(sin(at.y * 0.24 + at.x * 0.07 + time * 0.37), sin(at.x * 0.26 - at.y * 0.1 - time * 0.43))
    * 0.2
}

// A step from one point toward another at this speed, which stops when it gets there.
pub fn step_toward(from: Vec2, to: Vec2, speed: F32) -> Vec2 {
  distance = (to - from).length()
  if distance <= speed * tick { to } else { from.mix(to, speed * tick / distance) }
}

pub fn angle_between(from: Vec2, to: Vec2) -> F32 { from.cross(to).atan2(from.dot(to)) }

// Turns a direction part of the way toward another. `rate` is how quickly, per second.
pub fn turn_toward(from: Vec2, to: Vec2, rate: F32) -> Vec2 {
  (from + from.perpendicular() * (angle_between(from, to) * rate * tick)).normalize_or_zero()
}

// A point anywhere in the cell that's at least `margin` inside the membrane.
pub fn Cell.random_point(self, edit rng: Rng, margin: F32) -> Vec2 {
  (x, y) = rng.float32_pair()
  @confine((vec2(x, y) * 2.0 - 1.0) * (@half_size() - margin), margin)
}
