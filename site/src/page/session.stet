// The world that the page shows, and its clock. Only this file changes them.
import ../lessons { Lesson }
import ../motion/cell { Cell, tick }
import ../world { World }

const fast_speed = 4

pub var lesson = Lesson.rare_word
pub var world = World(:rare_word, cell_for_window())
pub var is_paused = Window.matches_media("(prefers-reduced-motion: reduce)")
pub var is_fast = false

// Seconds that have passed, but don't yet add up to a step.
var unspent: F32 = tick / 4

fn cell_for_window() -> Cell {
  (width, height) = Window.size()
  Cell { is_upright: height > width }
}

pub fn start(chosen: Lesson) {
  @lesson = chosen
  @world = World(chosen, cell_for_window())
}

pub fn toggle_pause() { @is_paused = not @is_paused }

pub fn toggle_speed() { @is_fast = not @is_fast }

// Steps are all the same length. A hidden tab gets no frames, so the gap is limited.
pub fn pass_time(seconds: F32) {
  if @is_paused { return }
  @unspent = min(@unspent + seconds, 4.25 * tick)
  while @unspent >= tick {
    @unspent -= tick
    for _ in 0..(if @is_fast { fast_speed } else { 1 }) { @world.step() }
  }
}
