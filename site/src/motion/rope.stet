// The shape that a strand takes in the water, as a rope with a knot at each word.
import math { tau }
import shading { Vec2, direction, vec2 }
import ./cell { Cell, step_toward, tick }

// Ropes keep this far apart, which leaves room for the readers on both.
pub const clearance: F32 = 4.4

// And they keep this far from the membrane, where the carriers reload.
const margin: F32 = 4

// The radius of the sharpest turn that an open rope makes.
const tightest_bend: F32 = 4.5

// `winding` is 1 if the readers ride on the left of the way that they're going, and -1 if on the
// right. A ring winds so that they're on its outside. A new ring's ends are only linked once it
// has curled up enough for them to meet.
pub type Rope {
  pub readonly knots: List<Vec2>,
  pub readonly is_ring: Bool = false,
  pub readonly is_linked: Bool = false,
  winding: F32 = 1,
}

pub fn Rope.new(knots: [Vec2]) -> Rope { Rope { knots } }

// ## Places on it

fn Rope.knot(self, k: Int) -> Vec2 {
  @knots[if @is_linked { k.floor_mod(@knots.size) } else { k.clamp(0, @knots.size - 1) }]
}

// `along` counts knots, and can fall between two.
pub fn Rope.point(self, along: F32) -> Vec2 {
  k = along.floor().to_int_clamped(-2, @knots.size + 2)
  @knot(k).mix(@knot(k + 1), along - along.floor())
}

// The direction from the rope toward the side that the readers ride on.
pub fn Rope.up(self, along: F32) -> Vec2 {
  forward = (@point(along + 1) - @point(along - 1)).normalize() else vec2(1, 0)
  vec2(forward.y, -forward.x) * @winding
}

// Of the gaps on either side of a knot, the one that's nearer to a point. A gap has the number of
// the knot after it.
pub fn Rope.gap_beside(self, k: Size, at: Vec2) -> Size {
  is_ahead = (at - @knots[k]).dot(@knot(k + 1) - @knot(k - 1)) > 0
  if is_ahead { min(k + 1, @knots.size - 1) } else { k }
}

// The way for something to leave the last knot: straight on, or outward from a ring.
pub fn Rope.exit(self) -> Vec2 {
  last = @knots.size - 1
  if @is_ring { @up(F32(last)) } else { @heading(last - 1, last) }
}

pub fn Rope.center(self) -> Vec2 { average(@knots) }

pub fn average(points: [Vec2]) -> Vec2 {
  var total = Vec2.zero()
  for point in points { total += point }
  total / F32(points.size)
}

// ## Moving

pub fn Rope.step(edit self, home: Cell, time: F32) {
  for edit knot in @knots { knot += cell.current(knot, time) * tick }
  if @is_ring { @round_out() }
  @avoid_itself()
  for _ in 0..3 {
    @smooth()
    @restore_length()
  }

  for edit knot in @knots { knot = home.confine(knot, margin) }
}

// Draws one knot toward a goal. The pull is gentler than the push of a neighbor, so that one rope
// can't be dragged through another.
pub fn Rope.pull(edit self, held: Size, goal: Vec2, home: Cell, effort: F32 = 1) {
  tug = step_toward(@knots[held], home.confine(goal, margin), 18 * effort) - @knots[held]
  for k in 0..@knots.size {
    @knots[k] += tug * (if @is_ring { 1 } else { 1 / (1 + F32((k - held).abs()) * 0.4) })
  }
}

// Shares out each bend with the knots on either side of it. A ring has a natural curve, or
// this would straighten its ends and keep them from meeting.
fn Rope.smooth(edit self) {
  bends = if @is_linked { @knots.size } else { @knots.size - 2 }
  for before in 0..bends {
    (middle, after) = ((before + 1) % @knots.size, (before + 2) % @knots.size)
    natural = if @is_ring { @up(F32(middle)) * (-tau / F32(@knots.size)) } else { Vec2.zero() }
    bend = (@heading(middle, before) + @heading(middle, after) - natural) * 0.06
    @knots[before] -= bend
    @knots[middle] += bend * 2.0
    @knots[after] -= bend
  }
}

fn Rope.heading(self, from: Size, to: Size) -> Vec2 {
  (@knots[to] - @knots[from]).normalize_or_zero()
}

fn Rope.restore_length(edit self) {
  links = if @is_linked { @knots.size } else { @knots.size - 1 }
  for k in 0..links {
    next = (k + 1) % @knots.size
    link = @knots[next] - @knots[k]
    slack = (link - link.normalize_or_zero()) * 0.5
    @knots[k] += slack
    @knots[next] -= slack
  }
}

// Moves each knot toward its place on an arc, which is turned to lie as the rope does. The arc
// stays just a little more curled than the rope, until it's a circle. Aiming for the circle at once
// would leave the ends trailing, and hooked outward.
fn Rope.round_out(edit self) {
  (length, center) = (F32(@knots.size), @center())
  gap = (@knots[0] - @knots[@knots.size - 1]).length()
  if gap < 1.5 { @is_linked = true }

  radius = length / tau / min(1.2 - min(gap / length, 1) * 0.9, 1)
  arc = List.filled_by(@knots.size, k => direction(@winding * F32(k) / radius) * radius)
  middle = average(arc)
  var fit = Vec2.zero()
  for k, knot in @knots {
    fit += vec2(arc[k].dot(knot - center), arc[k].cross(knot - center))
  }

  for k in 0..@knots.size {
    goal = center + (arc[k] - middle).rotate(fit.normalize_or_zero())
    @knots[k] = @knots[k].mix(goal, 0.06)
  }
}

// Pushes apart any knots of the two ropes that are too near.
pub fn Rope.avoid(edit self, edit other: Rope) {
  for edit ours in @knots {
    for edit theirs in other.knots { push_apart(edit ours, edit theirs, clearance) }
  }
}

// Two large rings can't lie side by side across the cell, so they slide apart along it.
pub fn Rope.make_way(edit self, edit other: Rope, home: Cell) {
  if not (@is_ring and other.is_ring) { return }
  apart = other.center() - @center()
  if apart.length() >= F32(@knots.size + other.knots.size) / tau + clearance { return }

  lengthwise = home.place(vec2(1, 0))
  slide = lengthwise * (3 * tick).copysign(apart.dot(lengthwise))
  for edit knot in @knots { knot -= slide }
  for edit knot in other.knots { knot += slide }
}

// Keeps a rope from crossing itself, or bending so sharply that its readers would touch.
fn Rope.avoid_itself(edit self) {
  radius = if @is_ring { min(F32(@knots.size) / tau, tightest_bend) } else { tightest_bend }
  for span in 3..@knots.size {
    arc = F32(if @is_ring { min(span, @knots.size - span) } else { span })
    room = if arc > 6 { clearance } else { min(2 * radius * (arc / (2 * radius)).sin(), clearance) }
    for k in span..@knots.size { push_apart(edit @knots[..k][k - span], edit @knots[k], room) }
  }
}

fn push_apart(edit one: Vec2, edit other: Vec2, room: F32) {
  apart = other - one
  if apart.length_squared() >= room * room { return }
  push = apart.normalize_or_zero() * min((room - apart.length()) * 0.4, 0.2)
  one -= push
  other += push
}

// ## Cutting and joining

// Returns the piece that starts at this knot.
pub fn Rope.cut(edit self, at: Size) -> Rope {
  piece = Rope { knots: @knots[at..], winding: @winding }
  @knots.truncate(at)
  piece
}

pub fn Rope.join(edit self, other: Rope) { @knots.extend(other.knots) }

// A rope that's already well curled closes the way that it's going, and any other arches its back.
pub fn Rope.close(edit self) {
  @is_ring = true
  var area: F32 = 0
  for k, knot in @knots { area += knot.cross(@knots[(k + 1) % @knots.size]) / 2 }

  circle_area = F32(@knots.size * @knots.size) / (2 * tau)
  if area.abs() > circle_area * 0.5 { @winding = area.sign() }
}

pub fn Rope.open(edit self) { (@is_ring, @is_linked) = (false, false) }
