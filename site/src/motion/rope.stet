// The shape that a strand takes in the water, as a rope with a knot at each word.
import math { tau }
import shading { Vec2, direction, vec2 }
import ./cell { Cell, step_toward, tick }
import ./closing { Closing }

// Ropes keep this far apart, which leaves room for the readers on both.
pub const clearance: F32 = 4.4

// And they keep this far from the membrane, where the carriers reload.
pub const margin: F32 = 4

// The radius of the sharpest turn that an open rope makes.
pub const tightest_bend: F32 = 4.5

// Ropes glide out of a ring's way at this speed.
const yielding_speed: F32 = 3

// A ring's knots are drawn in no faster than this as it closes, so that it doesn't buckle against
// what's in its way and squeeze its readers.
const curling_speed: F32 = 4.5

// A ring's ends link when they're this near, which is a little over the length of a link.
const linking_gap: F32 = 1.5

// At each step, a ring's knots go this share of the way to their places on an arc.
const rounding_share: F32 = 0.06

// The share of a circle that the arc turns through, for a ring whose ends touch, and how much less
// that is for one that lies straight. The first is over 1, so that the arc is already a whole
// circle before the ends have met.
const turn_when_shut: F32 = 1.2
const turn_lost_when_straight: F32 = 0.9

// A ring with a rope inside it curls no further than this, which leaves a mouth to get out by.
const turn_when_blocked: F32 = 0.7

// Knots are a unit apart, so two ropes that come this near are lying across each other.
const crossing_reach: F32 = 0.8

// A neighbor that's this near is all but pressing on a ring.
const crowding_reach: F32 = clearance + 0.6

// `winding` is 1 if the readers ride on the left of the way that they're going, and -1 if on the
// right. A ring winds so that they're on its outside. A new ring's ends are only linked once it
// has curled up enough for them to meet, with no other rope inside it.
pub type Rope {
  pub readonly knots: List<Vec2>,
  pub readonly is_ring: Bool = false,
  pub readonly is_linked: Bool = false,
  pub readonly winding: F32 = 1,
  closing: Closing = Closing(),
  is_blocked: Bool = false,  // Whether another rope has been found inside it since its last step.
}

pub fn Rope.new(knots: [Vec2]) -> Rope { Rope { knots } }

fn Rope.is_closing(self) -> Bool { @is_ring and not @is_linked }

// ## Places on it

fn Rope.knot(self, k: Int) -> Vec2 {
  @knots[if @is_linked { k.floor_mod(@knots.size) } else { k.clamp(0, @knots.size - 1) }]
}

// `along` counts knots, and can fall between two.
pub fn Rope.point(self, along: F32) -> Vec2 {
  k = along.floor().to_int_clamped(-2, @knots.size + 2)
  @knot(k).mix(@knot(k + 1), along - along.floor())
}

// The direction from the rope toward the side that the readers ride on.
pub fn Rope.up(self, along: F32) -> Vec2 {
  forward = (@point(along + 1) - @point(along - 1)).normalize() else vec2(1, 0)
  vec2(forward.y, -forward.x) * @winding
}

// Of the gaps on either side of a knot, the one that's nearer to a point. A gap has the number of
// the knot after it.
pub fn Rope.gap_beside(self, k: Size, at: Vec2) -> Size {
  is_ahead = (at - @knots[k]).dot(@knot(k + 1) - @knot(k - 1)) > 0
  if is_ahead { min(k + 1, @knots.size - 1) } else { k }
}

// The way for something to leave the last knot: straight on, or outward from a ring.
pub fn Rope.exit(self) -> Vec2 {
  last = @knots.size - 1
  if @is_ring { @up(F32(last)) } else { @heading(last - 1, last) }
}

pub fn Rope.center(self) -> Vec2 { average(@knots) }

pub fn average(points: [Vec2]) -> Vec2 {
  var total = Vec2.zero()
  for point in points { total += point }
  total / F32(points.size)
}

pub fn Rope.end(self) -> Vec2 { @knots[@knots.size - 1] }

// How far apart its ends are.
pub fn Rope.gap(self) -> F32 { (@knots[0] - @end()).length() }

// How far a closed ring has been pressed in from its circle. It's 0 for any other rope.
pub fn Rope.dent(self) -> F32 {
  if not @is_linked { return 0 }
  (center, radius) = (@center(), F32(@knots.size) / tau)
  var deepest: F32 = 0
  for knot in @knots { deepest = max(deepest, radius - (knot - center).length()) }
  deepest
}

// The middle of the gap between its ends.
fn Rope.mouth(self) -> Vec2 { @knots[0].mix(@end(), 0.5) }

fn Rope.facing(self) -> Vec2 { (@mouth() - @center()).normalize_or_zero() }

// Whether a point would be inside the rope if a straight line joined its ends. A ray from such a
// point crosses that outline an odd number of times.
fn Rope.surrounds(self, at: Vec2) -> Bool {
  var is_inside = false, from = @end() - at
  for knot in @knots {
    to = knot - at
    if (from.y > 0) != (to.y > 0) and (from.cross(to) > 0) == (to.y > 0) {
      is_inside = not is_inside
    }

    from = to
  }

  is_inside
}

// ## Moving

pub fn Rope.step(edit self, home: Cell, time: F32) {
  for edit knot in @knots { knot += cell.current(knot, time) * tick }
  if @is_ring { @round_out() }
  if @is_blocked or @closing.is_stalled() { @face_along(home) }
  @avoid_itself()
  for _ in 0..3 {
    @smooth()
    @restore_length()
  }

  for edit knot in @knots { knot = home.confine(knot, margin) }
  @closing.step(@is_closing())
  @is_blocked = false
}

// Draws one knot toward a goal. The pull is gentler than the push of a neighbor, so that one rope
// can't be dragged through another.
pub fn Rope.pull(edit self, held: Size, goal: Vec2, home: Cell, effort: F32 = 1) {
  tug = step_toward(@knots[held], home.confine(goal, margin), 18 * effort) - @knots[held]
  for k in 0..@knots.size {
    @knots[k] += tug * (if @is_ring { 1 } else { 1 / (1 + F32((k - held).abs()) * 0.4) })
  }
}

// Shares out each bend with the knots on either side of it. A ring has a natural curve, or
// this would straighten its ends and keep them from meeting.
fn Rope.smooth(edit self) {
  stiffness = @closing.stiffness()
  bends = if @is_linked { @knots.size } else { @knots.size - 2 }
  for before in 0..bends {
    (middle, after) = ((before + 1) % @knots.size, (before + 2) % @knots.size)
    natural = if @is_ring { @up(F32(middle)) * (-tau / F32(@knots.size)) } else { Vec2.zero() }
    bend = (@heading(middle, before) + @heading(middle, after) - natural) * stiffness
    @knots[before] -= bend
    @knots[middle] += bend * 2.0
    @knots[after] -= bend
  }
}

fn Rope.heading(self, from: Size, to: Size) -> Vec2 {
  (@knots[to] - @knots[from]).normalize_or_zero()
}

fn Rope.restore_length(edit self) {
  links = if @is_linked { @knots.size } else { @knots.size - 1 }
  for k in 0..links {
    next = (k + 1) % @knots.size
    link = @knots[next] - @knots[k]
    slack = (link - link.normalize_or_zero()) * 0.5
    @knots[k] += slack
    @knots[next] -= slack
  }
}

// Pushes apart any knots of the two ropes that are too near. That would lock a ring to a rope that
// lies across it, so once the ring is wedged those are left to slide off each other.
pub fn Rope.avoid(edit self, edit other: Rope) {
  is_wedged = @closing.is_wedged() or other.closing.is_wedged()
  if is_wedged and @is_within(other, crossing_reach) { return }
  for edit ours in @knots {
    for edit theirs in other.knots { push_apart(edit ours, edit theirs, clearance) }
  }
}

// Keeps a rope from crossing itself, or bending so sharply that its readers would touch.
fn Rope.avoid_itself(edit self) {
  radius = if @is_ring { min(F32(@knots.size) / tau, tightest_bend) } else { tightest_bend }
  for span in 3..@knots.size {
    arc = F32(if @is_ring { min(span, @knots.size - span) } else { span })
    room = if arc > 6 { clearance } else { min(2 * radius * (arc / (2 * radius)).sin(), clearance) }
    for k in span..@knots.size { push_apart(edit @knots[..k][k - span], edit @knots[k], room) }
  }
}

fn push_apart(edit one: Vec2, edit other: Vec2, room: F32) {
  apart = other - one
  if apart.length_squared() >= room * room { return }
  push = apart.normalize_or_zero() * min((room - apart.length()) * 0.4, 0.2)
  one -= push
  other += push
}

// ## Curling into a ring

fn Rope.round_out(edit self) {
  gap = @gap()
  @is_linked = (@is_linked or gap < linking_gap) and not @is_blocked
  @choose_winding(is_folded: gap < F32(@knots.size) / 2)
  @curl_toward(@fitted_arc(@arc_turn(gap)))
}

// A rope that's already well curled closes the way that it's going. So does one that's folded, as
// it can't turn inside out. Any other arches its back.
fn Rope.choose_winding(edit self, is_folded: Bool) {
  var area: F32 = 0
  for k, knot in @knots { area += knot.cross(@knots[(k + 1) % @knots.size]) / 2 }

  circle_area = F32(@knots.size * @knots.size) / (2 * tau)
  if is_folded or area.abs() > circle_area * 0.5 { @winding = F32(1).copysign(area) }
}

// The share of a circle to aim for. That's just a little more curled than the rope, until it's a
// whole circle. Aiming for the circle at once would leave the ends trailing, and hooked outward.
fn Rope.arc_turn(self, gap: F32) -> F32 {
  straightness = min(gap / F32(@knots.size), 1)
  fullest = if @is_blocked { turn_when_blocked } else { 1 }
  min(turn_when_shut - straightness * turn_lost_when_straight, fullest)
}

// A place for each knot on an arc of this share of a circle, which is turned to lie as the rope
// does.
fn Rope.fitted_arc(self, turn: F32) -> List<Vec2> {
  (center, radius) = (@center(), F32(@knots.size) / tau / turn)
  var arc = List.filled_by(@knots.size, k => direction(@winding * F32(k) / radius) * radius)
  var fit = Vec2.zero()
  for k, knot in @knots {
    fit += vec2(arc[k].dot(knot - center), arc[k].cross(knot - center))
  }

  (middle, rotation) = (average(arc), fit.normalize_or_zero())
  for edit place in arc { place = center + (place - middle).rotate(rotation) }
  arc
}

fn Rope.curl_toward(edit self, places: [Vec2]) {
  urge = @closing.urge()
  for k, place in places {
    nearer = @knots[k].mix(place, rounding_share * urge)
    @knots[k] = if @is_linked {
      nearer
    } else {
      step_toward(@knots[k], nearer, curling_speed * urge)
    }
  }
}

// ## Making room for a ring

// A rope that's inside a ring leaves by its mouth. Otherwise, two that are in each other's way
// slide apart along the cell, since there's no room across it.
pub fn Rope.make_way(edit self, edit other: Rope, home: Cell) {
  holds = @let_out(edit other, home)
  is_held = other.let_out(edit self, home)
  if holds != is_held or not @crowds(other) { return }

  @part_from(edit other, home.lengthwise(other.center() - @center()), home)
}

// Returns whether this is a ring with some of the other rope inside it, or just beyond its mouth. A
// rope that was left on the threshold would block it again as soon as the ends moved.
fn Rope.let_out(edit self, edit other: Rope, home: Cell) -> Bool {
  if not @is_ring { return false }
  (center, facing) = (@center(), @facing())
  var reach_squared: F32 = 0
  for knot in @knots {
    reach_squared = max(reach_squared, (knot - center).length_squared())
  }

  caught = other.knots.filter(
    knot => (knot - facing - center).length_squared() <= reach_squared and @surrounds(knot - facing)
  )
  if caught.is_empty() { return false }

  if caught.any(knot => @surrounds(knot)) { @is_blocked = true }
  outside = @mouth() + facing * clearance
  @part_from(edit other, (outside - average(caught)).normalize_or_zero(), home)
  true
}

fn Rope.crowds(self, other: Rope) -> Bool {
  is_short_of_room = @closing.is_short_of_room() or other.closing.is_short_of_room()
  if is_short_of_room and @is_within(other, crowding_reach) { return true }
  both_radii = F32(@knots.size + other.knots.size) / tau
  @is_ring and other.is_ring and (other.center() - @center()).length() < both_radii + clearance
}

fn Rope.is_within(self, other: Rope, reach: F32) -> Bool {
  @knots.any(ours => other.knots.any(theirs => (theirs - ours).length_squared() < reach * reach))
}

// The other rope glides this way, and this one the opposite way.
fn Rope.part_from(edit self, edit other: Rope, way: Vec2, home: Cell) {
  haste = max(@closing.haste(), other.closing.haste())
  slide = way * (yielding_speed * haste * tick)
  @glide(slide * -1.0, home)
  other.glide(slide, home)
}

// A closing ring isn't driven end first into the membrane, where the end would hook backward and
// squeeze its readers, unless it's wedged.
fn Rope.glide(edit self, wanted: Vec2, home: Cell) {
  var slide = wanted
  if @is_closing() and not @closing.is_wedged() {
    for end in [@knots[0], @end()] {
      slide = home.confine(end + slide, margin) - home.confine(end, margin)
    }
  }

  for edit knot in @knots { knot += slide }
}

// Turns the mouth away from the membrane, so that there's somewhere for a rope to go. It goes on to
// face the cell's farther end, or from near the middle, the end that it's already turned toward.
fn Rope.face_along(edit self, home: Cell) {
  (center, facing) = (@center(), @facing())
  angle = cell.angle_between(facing, home.lengthwise(facing * 8.0 - center))
  turn = direction(angle.clamp(-1, 1) * yielding_speed * tick * tau / F32(@knots.size))
  for edit knot in @knots { knot = center + (knot - center).rotate(turn) }
}

// ## Cutting and joining

// Returns the piece that starts at this knot.
pub fn Rope.cut(edit self, at: Size) -> Rope {
  piece = Rope { knots: @knots[at..], winding: @winding }
  @knots.truncate(at)
  piece
}

pub fn Rope.join(edit self, other: Rope) { @knots.extend(other.knots) }

pub fn Rope.close(edit self) { @is_ring = true }

pub fn Rope.open(edit self) { self = Rope { knots: @knots, winding: @winding } }
