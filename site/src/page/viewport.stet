// The part of the cell that the window shows.
import browser
import shading { Vec2, vec2 }
import extra/gestures
import ./lens { Bars, Lens }
import ./session

var window = window_size()
var bars = Bars {}
var zoom = gestures.Placement {}

pub live current = Lens.fit(@window, session.world.cell)
  .clear_of(@bars, session.world.cell)
  .zoomed(F32(@zoom.scale), vec2(F32(@zoom.x), F32(@zoom.y)))

fn window_size() -> Vec2 {
  (width, height) = Window.size()
  vec2(F32(max(width, 1)), F32(max(height, 1)))
}

task follow_window {
  loop {
    await Window.wait_for(["resize"])
    @window = window_size()
  }
}

// With a teacher's title and hint, or on a phone, a bar can be tall enough to hide a strand.
pub fn make_room_for(bar: HTMLElement, is_top: Bool) {
  ResizeObserver(_ => {
    height = F32(bar.get_bounding_client_rect().height)
    if is_top { @bars.top = height } else { @bars.bottom = height }
  }).observe(bar)
}

pub fn show_all() { @zoom = gestures.Placement {} }

// Pans and zooms, but never past the edges of the whole view.
pub fn follow(motion: gestures.Motion) {
  @zoom.follow(motion, min_scale: 1.0, max_scale: 5.0)
  spare = @window.to_f64() * (@zoom.scale - 1.0)
  (@zoom.x, @zoom.y) = (@zoom.x.clamp(-spare.x, 0.0), @zoom.y.clamp(-spare.y, 0.0))
}

pub fn follow_key(event: KeyEvent) {
  motion = gestures.key(event, F64(@window.x), F64(@window.y)) else return
  event.prevent_default()
  follow(motion)
}
