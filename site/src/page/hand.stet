// What the pointer does on the canvas.
import extra/gestures
import shading { Vec2, vec2 }
import ../drawing/markers { Focus }
import ../world { Spot }
import ./session
import ./viewport

var pointers = gestures.Pointers.new()

// The pixel that a mouse is over.
var hovering: Vec2? = none

live hovered: Spot? = if @hovering is some(pixel) { session.world.word_near(viewport.current.to_cell(pixel)) } else { none }

pub live focus = Focus { word: if session.picked is some(spot) { spot } else { @hovered } }

fn pixel_of(event: PointerEvent) -> Vec2 { vec2(F32(event.x), F32(event.y)) }

fn place_of(event: PointerEvent) -> Vec2 { viewport.current.to_cell(pixel_of(event)) }

pub fn press(event: PointerEvent) { @pointers.press(event) }

pub fn move(event: PointerEvent) {
  @hovering = if event.touch { none } else { pixel_of(event) }
  _ = @pointers.move(event)
}

pub fn lift(event: PointerEvent) {
  if @pointers.lift(event) { session.pick(session.world.word_near(place_of(event))) }
}

pub fn cancel(event: PointerEvent) { @pointers.cancel(event) }

pub fn leave() { @hovering = none }
