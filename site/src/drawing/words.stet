// A word is a tile in the color of its bead. Its shape says how many carriers it has.
import shading { Quad, Rgb, Rgba, Vec2, cos, vec2, white }
import ../rules/stock { Stock, Supply }
import ../track { Track }
import ./ink { Figure, outlined, over, solid }
import ./letters

pub data Tile { at: Vec2, up: Vec2, color: Rgb, supply: Supply, letters: (u32, u32, u32) }

pub fn tiles(track: Track, given: Stock) -> List<Tile> {
  List.filled_by(track.strand.words.size, k => {
    word = track.strand.words[k]
    spelling = word.spelling()
    Tile {
      at: track.rope.knots[k],
      up: track.rope.up(F32(k)),
      color: ink.bead_color(word.bead),
      supply: given.supply(word),
      letters: (spelling[0], spelling[1], spelling[2]),
    }
  })
}

// A square, a hexagon or a star, about a unit wide. A carrier wears its word's shape as a badge.
pub fn shape(supply: Supply, at: Vec2) -> F32 {
  match supply {
    :plentiful => (at.abs() - vec2(0.29, 0.25)).max(Vec2.zero()).length() - 0.16
    :scarce => max(at.x.abs() - 0.45, at.abs().dot(vec2(0.707, 0.707)) - 0.5)
    :rare => (at.length() - 0.59 - cos(at.y.atan2(at.x + 1e-6) * 8) * 0.09) * 0.8
  }
}

pub Tile is Figure {
  fn quad(self) -> Quad { Quad.square(@at, 0.9) }

  // The tile turns with its strand, and its letters stay upright.
  fn color_at(self, pixel: Vec2, blur: F32) -> Rgba {
    at = pixel - @at
    edge = shape(@supply, ink.upright(at, @up))
    rim: F32 = if @supply == :plentiful { 0 } else { 0.07 }
    face = solid(@color * (0.88 - at.y * 0.35), edge + rim, blur)
    border = outlined(if rim > 0 { white } else { @color }, edge, blur)
    strokes = letters.distance_to_word(at / 0.16, @letters) * 0.16 - 0.031
    over(solid(ink.outline_color, strokes, blur * 0.8), over(face, border))
  }
}
