// How the cell is fitted into the window.
import shading { Camera2d, Vec2, vec2 }
import ../motion/cell { Cell }
import ../motion/rope

// The heights of the bars above and below the cell, in pixels.
pub data Bars { top: F32 = 0, bottom: F32 = 0 }

// The cell is fitted between bars of these fixed heights, so that it doesn't jump when the real
// ones are first measured, or when the next lesson's hint takes another line. But a long hint or a
// phone can make them much taller, so `clear_of` takes the measured heights too.
const usual_bars = Bars { top: 92, bottom: 56 }

// `origin` is the pixel at the cell's center, and `scale` is the number of pixels to a unit.
pub data Lens { window: Vec2, origin: Vec2, scale: F32 }

pub fn Lens.fit(window: Vec2, home: Cell) -> Lens {
  (top, bottom) = (usual_bars.top, usual_bars.bottom)
  room = (window - vec2(0, top + bottom)).max(window * 0.7) / (home.half_size() * 2.0 + 1.0)
  Lens { window, origin: (window + vec2(0, top - bottom)) / 2.0, scale: min(room.x, room.y) }
}

// Shifts and shrinks the picture, but only if the real bars would otherwise cover a word.
pub fn Lens.clear_of(self, bars: Bars, home: Cell) -> Lens {
  reach = home.half_size().y - rope.margin + 0.5
  between = max(@window.y - bars.top - bars.bottom, @window.y / 4)
  scale = min(@scale, between / (2 * reach))
  y = min(max(@origin.y, bars.top + reach * scale), bars.top + between - reach * scale)
  Lens { window: @window, origin: vec2(@origin.x, y), scale }
}

// Enlarges the picture about the window's top left corner, and then shifts it by some pixels.
pub fn Lens.zoomed(self, factor: F32, shift: Vec2) -> Lens {
  Lens { window: @window, origin: @origin * factor + shift, scale: @scale * factor }
}

pub fn Lens.to_pixel(self, at: Vec2) -> Vec2 { @origin + at * @scale }

pub fn Lens.to_cell(self, pixel: Vec2) -> Vec2 { (pixel - @origin) / @scale }

pub fn Lens.camera(self) -> Camera2d {
  Camera2d { top_left: @to_cell(Vec2.zero()), size: @window / @scale }
}
