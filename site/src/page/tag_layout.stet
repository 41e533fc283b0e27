// Where the strands' tags go in the window.
import shading { Vec2, modulo, vec2 }
import ../motion/cell { Cell }
import ../motion/rope { Rope }
import ./lens { Lens }

// How far a tag stands from its strand. It's wider than it's tall, so it needs more room sideways.
const standoff: Vec2 = vec2(3.6, 2.3)

// The pixels that are kept for one tag. Unless it's in the middle of its loop, a line leads from it
// to `foot`, which is on its strand. `choice` says which of its strand's places it is.
pub data Place { top_left: Vec2, bottom_right: Vec2, foot: Vec2? = none, choice: Size = 0 }

fn Place.around(center: Vec2, size: Vec2) -> Place {
  Place { top_left: center - size / 2.0, bottom_right: center + size / 2.0 }
}

pub fn Place.center(self) -> Vec2 { @top_left.mix(@bottom_right, 0.5) }

fn Place.covers(self, other: Place) -> Bool {
  @top_left.x < other.bottom_right.x
    and other.top_left.x < @bottom_right.x
    and @top_left.y < other.bottom_right.y
    and other.top_left.y < @bottom_right.y
}

spec fn Place.holds(self, pixel: Vec2) -> Bool {
  @top_left.x < pixel.x < @bottom_right.x and @top_left.y < pixel.y < @bottom_right.y
}

fn Place.is_clear_of(self, taken: [Place]) -> Bool { not taken.any(other => @covers(other)) }

// `size` is that of a tag, in pixels.
pub data Layout { ropes: List<Rope>, home: Cell, lens: Lens, size: Vec2 }

// A place for each rope's tag. `choices` has those that they had last time, if any.
pub fn Layout.arrange(self, choices: [Size]) -> List<Place> {
  claim terminates
  claim result.size == @ropes.size
  claim every later in 0..result.size {
    every earlier in 0..later { not result[later].covers(result[earlier]) }
  }

  // The same without `covers`, which the search uses too: no pixel is inside two places.
  claim every later, place in result {
    every other in result[..later] {
      every pixel: Vec2 { not (place.holds(pixel) and other.holds(pixel)) }
    }
  }

  var taken = List<Place>()
  for own in 0..@ropes.size { taken.push(@free_place(own, choices.get(own) else 0, taken)) }
  taken
}

fn Layout.free_place(self, own: Size, last_choice: Size, taken: [Place]) -> Place {
  claim result.is_clear_of(taken)

  // A tag only goes back when there's room to spare, or it would hop about as the strands sway.
  usual = @place(own, 0)
  has_room = Place.around(usual.center(), @size + 2 * @size.y).is_clear_of(taken)
  first = if has_room { 0 } else { last_choice }
  places = 2 * @ropes[own].knots.size
  for tried in 0..places {
    place = @place(own, (first + tried) % places)
    if place.is_clear_of(taken) { return place }
  }

  // There's no room anywhere along the strand, so it goes below the tags that are in its way.
  var stacked = usual
  loop {
    decreases taken.count(other => stacked.top_left.y < other.bottom_right.y)

    above = taken.first_where(other => stacked.covers(other)) else return stacked
    stacked.top_left.y = above.bottom_right.y
    stacked.bottom_right.y = above.bottom_right.y + @size.y
  }
}

// The first choice is on the side where there are no chains: inside a loop, or else under the
// strand, near its start. The others go along it word by word, and then along its other side.
fn Layout.place(self, own: Size, choice: Size) -> Place {
  shape = @ropes[own]
  if shape.is_linked and choice == 0 { return Place.around(@lens.to_pixel(shape.center()), @size) }

  length = F32(shape.knots.size)
  along = modulo(min((length - 1) / 2, 2.5) + F32(choice), length)
  outward = if choice < shape.knots.size { shape.up(along) * -1.0 } else { shape.up(along) }
  from = shape.point(along)
  offset = @keep_near(own, from, @home.confine(from + outward * standoff, 1) - from)
  foot = @lens.to_pixel(from + offset.normalize_or_zero() * 0.45)
  Place { ..Place.around(@lens.to_pixel(from + offset), @size), foot, choice }
}

// Shortens an offset from a point on a rope, so that it goes less than halfway to any other rope.
fn Layout.keep_near(self, own: Size, from: Vec2, wanted: Vec2) -> Vec2 {
  var offset = wanted
  for index, other in @ropes {
    if index == own { continue }
    for knot in other.knots {
      share_of_way = offset.dot(knot - from) / (knot - from).length_squared()
      if share_of_way > 0.45 { offset *= 0.45 / share_of_way }
    }
  }

  offset
}
