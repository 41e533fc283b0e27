// What the pointer does on the canvas. A tap uses the chosen tool. A drag moves a strand if it
// starts on one, and otherwise moves the view.
import shading { Vec2, vec2 }
import extra/gestures
import ../drawing/markers { Focus }
import ../world { Grip, Spot }
import ./session
import ./viewport

pub type Tool = swapping | cutting | looping

pub var tool = Tool.swapping
var pointers = gestures.Pointers.new()
var taps = gestures.Taps.new()

// The pixel that a mouse is over.
var hovering: Vec2? = none

// Where the pointer went down in the cell, until it has moved far enough to be a drag.
var pressed_at: Vec2? = none

// Where a tap was lifted, until its click comes.
var tapped_at: Vec2? = none

pub live focus: Focus = match (session.picked, @hovering) {
  (some(spot), _) => :word(spot)
  (none, some(pixel)) if session.world.grip is none => target(viewport.current.to_cell(pixel))
  else => :nothing
}

pub fn choose(chosen: Tool) {
  @tool = chosen
  @taps = gestures.Taps.new()
  session.pick(none)
}

// What a tap at this place would act on.
fn target(at: Vec2) -> Focus {
  spot = session.world.word_near(at) else return :nothing
  match @tool {
    :swapping => :word(spot)
    :cutting =>
      :gap(Spot { ..spot, word: session.world.tracks[spot.track].rope.gap_beside(spot.word, at) })
    :looping => :ends(spot.track)
  }
}

fn pixel_of(event: PointerEvent) -> Vec2 { vec2(F32(event.x), F32(event.y)) }

fn place_of(event: PointerEvent) -> Vec2 { viewport.current.to_cell(pixel_of(event)) }

pub fn press(event: PointerEvent) {
  if event.button != 0 { return }
  @tapped_at = none
  @pointers.press(event)
  @pressed_at = if @pointers.count() == 1 { place_of(event) } else { none }
  session.hold(none)
}

pub fn move(event: PointerEvent) {
  @hovering = if event.touch { none } else { pixel_of(event) }
  motion = @pointers.move(event) else return
  held = if @pressed_at.take() is some(at) {
    session.world.word_near(at)
  } else {
    session.world.grip?.spot
  }

  if held is some(spot) {
    session.hold(Grip { spot, goal: place_of(event) })
  } else {
    viewport.follow(motion)
  }
}

pub fn lift(event: PointerEvent) {
  if @pointers.lift(event) { @tapped_at = place_of(event) } else { session.release() }
}

// A tap only acts when its click comes. Any sooner, and a finger's click would go to the card that
// had just opened under it. Stet also drops a double click's second half if the first was on
// another control, and it only does that for clicks.
pub fn click(event: PointerEvent) {
  at = @tapped_at.take() else return

  // A double one edits once, since its first half can put other words under the pointer. A mouse
  // counts its clicks at its owner's pace, but not every browser counts taps.
  is_repeat = @taps.is_double(event) or event.click_count > 1
  if is_repeat and @tool != :swapping { return }
  match target(at) {
    :nothing => session.pick(none)
    :word(spot) => session.pick(spot)
    :gap(spot) => session.cut(spot)
    :ends(track) => session.toggle_loop(track)
  }
}

pub fn cancel(event: PointerEvent) {
  @pointers.cancel(event)
  session.hold(none)
}

pub fn leave() { @hovering = none }
