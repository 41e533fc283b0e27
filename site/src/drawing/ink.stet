// What the shaders share. A shape is a distance, which is negative inside it, and colors are
// premultiplied, so that a shader can lay several shapes over each other.
import shading { Quad, Rgb, Rgba, Vec2, exp, saturate, smoothstep, srgb, vec2, white }
import ../rules/code { Bead }

// Something that's drawn on a quad. `pixel` is a place in the cell, and `blur` is a pixel's width.
pub trait Figure {
  quad(self) -> Quad
  color_at(self, pixel: Vec2, blur: F32) -> Rgba
}

pub const outline_color: Rgb = srgb(0x081225)
pub const jam_color: Rgb = srgb(0xff5a47)

pub table bead_hex(bead: Bead) -> u32 {
  :leucine    => 0xffc247
  :isoleucine => 0xa5e35a
  :glycine    => 0x45e3cd
  :arginine   => 0x5aa7ff
  :proline    => 0xb98cff
  :serine     => 0xff80b8
}

const bead_colors: List<Rgb> = Bead.all.map(bead => srgb(bead_hex(bead)))

pub fn bead_color(bead: Bead) -> Rgb { bead_colors[Int(bead)] }

// A shape in one color, with an edge that's `blur` wide.
pub fn solid(color: Rgb, distance: F32, blur: F32) -> Rgba {
  color.opaque() * saturate(0.5 - distance / blur)
}

// The same, with a dark line around it.
pub fn outlined(color: Rgb, distance: F32, blur: F32) -> Rgba {
  over(solid(color, distance, blur), solid(outline_color, distance - 0.045, blur))
}

pub fn over(top: Rgba, under: Rgba) -> Rgba { top + under * (1 - top.a) }

// Light that's added to whatever is behind it, and has faded to nothing at `reach`.
pub fn glow(color: Rgb, distance: F32, reach: F32) -> Rgba {
  (color * saturate(1 - distance / reach).powi(3)).with_alpha(0)
}

pub fn distance_to_line(at: Vec2, from: Vec2, to: Vec2) -> F32 {
  span = to - from
  (at - from - span * saturate((at - from).dot(span) / max(span.length_squared(), 1e-6))).length()
}

// A glass bead at the origin, lit from the top left.
pub fn glass_bead(color: Rgb, at: Vec2, radius: F32, blur: F32) -> Rgba {
  from_glint = (at / max(radius, 0.01) + vec2(0.32, 0.38)).length()
  lit = (color * (1.2 - from_glint * 0.5)).mix(white, smoothstep(0.42, 0.05, from_glint) * 0.75)
  outlined(lit, at.length() - radius, blur) * saturate(radius * 20)
}

// Turns an offset into the frame of something that leans toward `up`, with y running upward.
pub fn upright(offset: Vec2, up: Vec2) -> Vec2 { vec2(up.cross(offset), up.dot(offset)) }
