// Lines, such as the backbone that a strand's words hang on.
import shading { Quad, Rgb, Rgba, Vec2, modulo, srgb, vec2 }
import ../motion/rope { Rope }
import ./ink { Figure }

const backbone_color: Rgb = srgb(0xc9d8ee)

pub data Thread {
  from: Vec2,
  to: Vec2,
  radius: F32 = 0.09,
  color: Rgba = backbone_color.opaque(),
  is_dotted: Bool = false,
}

// An open strand has a knob where the readers board, and an arrow where they leave. A loop has a
// pin at its join.
pub fn backbone(rope: Rope) -> List<Thread> {
  knots = rope.knots
  last = knots.size - 1
  links = List.filled_by(last, k => Thread { from: knots[k], to: knots[k + 1] })
  if rope.is_ring {
    seam = rope.point(-0.5)
    return links + [Thread { from: knots[last], to: knots[0] }] + knob(seam, rope.up(-0.5) * -1.0)
  }

  links + knob(knots[0], knots[0] - knots[1]) + arrow(knots[last], knots[last] - knots[last - 1])
}

fn knob(from: Vec2, outward: Vec2) -> List<Thread> {
  tip = from + outward
  [Thread { from, to: tip }, Thread { from: tip, to: tip + outward * 0.01, radius: 0.22 }]
}

fn arrow(from: Vec2, outward: Vec2) -> List<Thread> {
  (tip, side) = (from + outward * 1.25, outward.perpendicular() * 0.3)
  [from, from + outward * 0.9 + side, from + outward * 0.9 - side].map(start => Thread {
    from: start,
    to: tip,
  })
}

pub Thread is Figure {
  fn quad(self) -> Quad { Quad.stroke(@from, @to, @radius + 0.1) }

  fn color_at(self, pixel: Vec2, blur: F32) -> Rgba {
    to_dot = if @is_dotted { modulo((pixel - @from).length(), 0.35) - 0.175 } else { 0 }
    distance = vec2(ink.distance_to_line(pixel, @from, @to), to_dot).length()
    ink.solid(@color.rgb(), distance - @radius, blur) * @color.a
  }
}
