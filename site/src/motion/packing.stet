// Where the ropes of a teacher's lesson start out. The cell is divided into a plot for each, so
// that none can lie across another or inside a ring.
import math { pi, tau }
import shading { Vec2, direction, vec2 }
import ./cell { Cell }
import ./rope { clearance, margin, tightest_bend }

// A rope that needs a place.
pub data Need { length: Size, is_ring: Bool }

// A rope lies in an arc that turns through `bend` radians. It arches across the cell if
// `is_turned`, and otherwise along it. `size` includes its share of the clearance round it.
data Pose { bend: F32, is_turned: Bool, size: Vec2 }

// `room` is the area that the rope ought to get.
data Tenant { poses: List<Pose>, room: F32 }

data Plot { corner: Vec2, size: Vec2 }

// The knots of each rope. One that's too large for its plot is drawn small, and pushes its
// neighbors aside as it grows to its length.
pub fn arrange(needs: [Need], home: Cell) -> List<List<Vec2>> {
  claim result.size == needs.size and every k, need in needs {
    if need.length > 0 { result[k].size == need.length }
  }

  tenants = needs.map(need => Tenant(need))
  size = (Cell {}.half_size() - margin) * 2.0 + clearance
  (plots, _) = divide(Plot { corner: size * -0.5, size }, tenants)
  List.filled_by(needs.size, k => {
    (plot, pose) = (plots[k], tenants[k].best_pose(plots[k]))
    knots = arc(needs[k].length, pose.bend, pose.is_turned)
    (low, high) = bounds(knots)
    scale = 1 / max(pose.tightness(plot), 1)
    knots.map(
      knot => home.place(plot.corner + plot.size / 2.0 + (knot - low.mix(high, 0.5)) * scale)
    )
  })
}

// Tries every way of cutting a plot in two, again and again, that keeps the ropes in order.
// Returns the best, and how poorly it suits them.
fn divide(whole: Plot, tenants: [Tenant]) -> (List<Plot>, F32) {
  if tenants is [only] { return ([whole], only.best_pose(whole).discomfort(whole)) }

  var best = List<Plot>(), least: F32 = 0
  for count in 1..tenants.size {
    share = tenants[..count].sum(tenant => tenant.room) / tenants.sum(tenant => tenant.room)
    for shift in [vec2(0, whole.size.y * share), vec2(whole.size.x * share, 0)] {
      rest = Plot { corner: whole.corner + shift, size: whole.size - shift }
      first = Plot {
        ..whole,
        size: if shift.x > 0 { vec2(shift.x, whole.size.y) } else { vec2(whole.size.x, shift.y) },
      }

      (these, those) = (divide(first, tenants[..count]), divide(rest, tenants[count..]))
      if best.is_empty() or these.1 + those.1 < least {
        (best, least) = (these.0 + those.0, these.1 + those.1)
      }
    }
  }

  (best, least)
}

fn Tenant.new(need: Need) -> Tenant {
  length = F32(need.length)
  if need.is_ring {
    circle = Pose(need.length, tau, false)
    return Tenant { poses: [circle], room: circle.size.x * circle.size.y }
  }

  // An open rope keeps its ends apart, and doesn't bend more sharply than it could in the water.
  fullest = min(length / tightest_bend, tau * length / (length + clearance))
  var poses = List<Pose>()
  for quarters in 0..=4 {
    for is_turned in [false, true] {
      poses.push(Pose(need.length, fullest * F32(quarters) / 4, is_turned))
    }
  }

  Tenant { poses, room: (length + clearance) * clearance * 1.5 }
}

fn Tenant.best_pose(self, plot: Plot) -> Pose {
  @poses.min_by(pose => pose.discomfort(plot)) else panic("every rope has a pose")
}

fn Pose.new(length: Size, bend: F32, is_turned: Bool) -> Pose {
  (low, high) = bounds(arc(length, bend, is_turned))
  Pose { bend, is_turned, size: high - low + clearance }
}

// It's over 1 if the pose doesn't fit.
fn Pose.tightness(self, plot: Plot) -> F32 { @size.over(plot.size).max_abs_component() }

// Fitting matters most, and then lying straight and along the cell, as the built-in lessons do.
fn Pose.discomfort(self, plot: Plot) -> F32 {
  @tightness(plot).powi(8) + @bend * 0.3 + (if @is_turned { 0.2 } else { 0 })
}

// Knots that are a unit apart. They curve so that the readers ride on the outside.
fn arc(length: Size, bend: F32, is_turned: Bool) -> List<Vec2> {
  var knots: List<Vec2> = [Vec2.zero()]
  for k in 1..length {
    heading = bend * (F32(k) / F32(length) - 0.5) + (if is_turned { pi / 2 } else { 0 })
    knots.push(knots[k - 1] + direction(heading))
  }

  knots
}

fn bounds(knots: [Vec2]) -> (Vec2, Vec2) {
  var low = knots[0], high = knots[0]
  for knot in knots { (low, high) = (low.min(knot), high.max(knot)) }
  (low, high)
}
