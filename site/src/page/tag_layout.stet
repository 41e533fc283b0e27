// Where the strands' tags go in the window.
import shading { Vec2, vec2 }
import ../motion/rope { Rope }
import ./lens { Lens }

// The pixels that are kept for one tag.
pub data Place { top_left: Vec2, bottom_right: Vec2 }

fn Place.around(center: Vec2, size: Vec2) -> Place {
  Place { top_left: center - size / 2.0, bottom_right: center + size / 2.0 }
}

pub fn Place.center(self) -> Vec2 { @top_left.mix(@bottom_right, 0.5) }

fn Place.covers(self, other: Place) -> Bool {
  @top_left.x < other.bottom_right.x
    and other.top_left.x < @bottom_right.x
    and @top_left.y < other.bottom_right.y
    and other.top_left.y < @bottom_right.y
}

// A place of this size for each rope's tag.
pub fn arrange(ropes: [Rope], lens: Lens, size: Vec2) -> List<Place> {
  claim result.size == ropes.size
  claim every later in 0..result.size {
    every earlier in 0..later { not result[later].covers(result[earlier]) }
  }

  ropes.map(rope => Place.around(lens.to_pixel(anchor(rope)), size))
}

// A tag goes on the side where there are no chains: inside a loop, or else under the strand.
fn anchor(shape: Rope) -> Vec2 {
  along = min(F32(shape.knots.size - 1) / 2, 2.5)
  if shape.is_linked {
    shape.center()
  } else {
    shape.point(along) - shape.up(along) * vec2(3.6, 2.3)
  }
}
