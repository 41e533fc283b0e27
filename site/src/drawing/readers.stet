// A reader is a large half and a small one, which close around the strand. It reddens when it's
// stuck, like a car's brake lights.
import shading { Quad, Rgb, Rgba, Vec2, exp, mix, noise, saturate, srgb, vec2 }
import ../motion/ribosome { Ribosome, full_radius, middle_height }
import ./ink { Figure, jam_color, over }

const large_color: Rgb = srgb(0x4f6fe0)
const small_color: Rgb = srgb(0x62c4f5)

pub data Shell { middle: Vec2, up: Vec2, size: F32, assembled: F32, alarm: F32 }

// Those that are adrift come first, since they pass behind the rest.
pub fn shells(ribosomes: [Ribosome]) -> List<Shell> {
  all = ribosomes.map(body => Shell {
    middle: body.middle(),
    size: body.radius / full_radius,
    up: body.up,
    assembled: body.assembled,
    alarm: body.alarm,
  })

  all.sorted_by(shell => shell.assembled)
}

pub Shell is Figure {
  fn quad(self) -> Quad { Quad.square(@middle, 1.8 + @alarm * 2) }

  fn color_at(self, pixel: Vec2, blur: F32) -> Rgba {
    scale = mix(0.6, 1, @assembled) * @size
    at = ink.upright(pixel - @middle, @up) / scale + vec2(0, middle_height)
    gape = vec2(0, 0.25 * (1 - @assembled))
    edge = min(large_half(at - gape), small_half(at + gape))

    // The rim catches the light, and the inside is dark enough for a carrier to show against it.
    mottle = noise(at * 3.5 + 9.0) * 0.6 + noise(at * 8.0) * 0.4
    rim = exp(min(edge, 0) * (6 - mottle * 2))
    tint = (if at.y > 0 { large_color } else { small_color }).mix(jam_color, @alarm * (2 - @alarm))
    skin = ink.outlined(
      tint * (0.2 + mottle * 0.2 + rim * 0.8) + rim.powi(3) * 0.3,
      edge,
      blur / scale + 0.1 * (1 - @assembled),
    )
    brake_light =
      ink.glow(jam_color * (@alarm * 0.45), (at - vec2(0, 0.45)).length(), 1.6 + @alarm * 2)
    over(skin * mix(0.22, 1, @assembled), brake_light)
  }
}

fn large_half(at: Vec2) -> F32 {
  shoulders = (vec2(at.x.abs(), at.y) - vec2(0.7, 0.6)).length() - 0.55
  crown = (at - vec2(-0.08, 0.95)).length() - 0.82
  horn = (at - vec2(0.72, 1.2)).length() - 0.3
  melt(melt(shoulders, crown), horn)
}

fn small_half(at: Vec2) -> F32 {
  body = ink.distance_to_line(at, vec2(-0.68, -0.48), vec2(-0.05, -0.6)) - 0.48
  melt(body, (at - vec2(0.68, -0.48)).length() - 0.48)
}

// Joins two shapes, and rounds the crease between them.
fn melt(one: F32, other: F32) -> F32 {
  min(one, other) - saturate(1 - (one - other).abs() / 0.16).powi(2) * 0.04
}
