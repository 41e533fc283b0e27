// The part of the cell that the window shows.
import shading { Vec2, vec2 }
import ./lens { Lens }
import ./session

var window = window_size()

pub live current = Lens.fit(@window, session.world.cell)

fn window_size() -> Vec2 {
  (width, height) = Window.size()
  vec2(F32(max(width, 1)), F32(max(height, 1)))
}

task follow_window {
  loop {
    await Window.wait_for(["resize"])
    @window = window_size()
  }
}
