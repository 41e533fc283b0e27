// The background: the cell's fluid, its membrane, and the dark outside.
import shading { Rgb, Vec2, exp, floor, fract, noise, random, sin, smoothstep, srgb, vec2 }
import ../motion/cell { Cell }

const outside: Rgb = srgb(0x060a18)
const deep: Rgb = srgb(0x111b3f)
const shallow: Rgb = srgb(0x0f3a52)
const membrane: Rgb = srgb(0x4fa9c2)

pub fn color_at(at: Vec2, home: Cell, time: F32) -> Rgb {
  ripple = sin(at.x * 0.45 + time * 0.5) * sin(at.y * 0.4 - time * 0.35) * 0.16
  depth = home.depth(at) + ripple
  clouds = noise(at * 0.09 + vec2(time * 0.015, 7)) * 0.7 + noise(at * 0.27 - time * 0.02) * 0.3
  motes = blurred_motes(at * 0.17 + vec2(time * 0.012, 0)) + blurred_motes(at * 0.55 - time * 0.03)
  fluid = deep.mix(shallow, smoothstep(0.2, 0.9, clouds)) * (0.85 + motes * 0.28)
  water = (outside * (1 + motes * 0.5)).mix(fluid, smoothstep(-0.2, 0.2, depth))
  water + membrane * (exp(-depth.abs() * 1.3) * 0.05 + bilayer(at, depth) * 0.4)
}

// Out-of-focus specks, one to each square of a grid.
fn blurred_motes(at: Vec2) -> F32 {
  luck = noise(at.map(floor) * 17.0)
  center = vec2(fract(luck * 31), fract(luck * 57)) * 0.4 + 0.3
  radius = 0.08 + luck * 0.21
  smoothstep(radius, radius * 0.7, (at.map(fract) - center).length())
}

// The membrane is two sheets of fat, which look like rows of small heads.
fn bilayer(at: Vec2, depth: F32) -> F32 {
  lumps = noise(at * 4.5)
  smoothstep(0.07 + lumps * 0.08, 0.02, (depth.abs() - 0.2).abs()) * (0.5 + lumps * 0.5)
}
