// The four letters that words are spelled with, drawn as strokes.
import shading { Vec2, vec2 }
import ./ink { distance_to_line }

// The distance to the nearest stroke of a three-letter word, whose letters are two units high.
pub fn distance_to_word(at: Vec2, letters: (u32, u32, u32)) -> F32 {
  pitch: F32 = 1.66
  if at.x < -pitch / 2 { return distance_to_letter(at + vec2(pitch, 0), letters.0) }
  if at.x > pitch / 2 { return distance_to_letter(at - vec2(pitch, 0), letters.2) }
  distance_to_letter(at, letters.1)
}

// C, G and U are each part of an O.
fn distance_to_letter(at: Vec2, letter: u32) -> F32 {
  mirrored = vec2(at.x.abs(), at.y)
  oval = (distance_to_line(at, vec2(0, -0.48), vec2(0, 0.48)) - 0.52).abs()
  to_tips = (vec2(at.x, at.y.abs()) - vec2(0.52, 0.5)).length()
  open_oval = if at.x > 0 and at.y.abs() < 0.5 { to_tips } else { oval }
  if letter == u32('A') {
    legs = distance_to_line(mirrored, vec2(0, -1), vec2(0.58, 1))
    min(legs, distance_to_line(mirrored, vec2(0, 0.42), vec2(0.4, 0.42)))
  } else if letter == u32('G') {
    min(
      open_oval,
      min(
        distance_to_line(at, vec2(0.1, 0.12), vec2(0.52, 0.12)),
        distance_to_line(at, vec2(0.52, 0.12), vec2(0.52, 0.5)),
      ),
    )
  } else if letter == u32('U') {
    if at.y > 0 { oval } else { distance_to_line(mirrored, vec2(0.52, -1), vec2(0.52, 0)) }
  } else {
    open_oval
  }
}
