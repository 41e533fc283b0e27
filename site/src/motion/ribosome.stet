// The body of a reader. Off a strand it falls into its two halves, which drift in the background.
import random { Rng }
import shading { Vec2, mix, smoothstep, vec2 }
import ./cell { Cell, step_toward, tick, turn_toward }
import ./rope { Rope }
import ./tail { Tail }

pub const full_radius: F32 = 1.6
pub const middle_height: F32 = 0.3
const slide_speed: F32 = 2.6

// A reader counts as stuck once it has stood still for this many seconds.
const patience: F32 = 3

// After each step, `lag` runs down from 1 to 0 as the body slides up to its new word.
pub type Job = idle(goal: Vec2) | boarding(track: Size) | reading(lag: F32)

// `assembled` goes from 0 to 1 as its halves close on a strand, and `alarm` as it gets stuck. All
// of it lies within `radius` of its middle.
pub data Ribosome {
  at: Vec2,
  job: Job,
  up: Vec2 = vec2(0, -1),
  winding: F32 = 1,  // That of the last rope that it rode on, which says which way is forward.
  tail: Tail = Tail {},
  radius: F32 = full_radius,
  waited: F32 = 0,  // Seconds since it last moved.
  called: F32 = 0,  // How much of that it has had room ahead, and lacked only a carrier.
  assembled: F32 = 0,
  alarm: F32 = 0,
}

pub fn Ribosome.new(at: Vec2) -> Ribosome { Ribosome { at, job: :idle(at) } }

pub fn Ribosome.middle(self) -> Vec2 { @at + @up * middle_height }

pub fn Ribosome.is_reading(self) -> Bool { @job is :reading(_) }

pub fn Ribosome.is_stuck(self) -> Bool { @alarm > 0.4 }

pub fn Ribosome.is_starved(self) -> Bool { @called > patience }

// Where its chain grows from, which is where a carrier holds out its bead.
pub fn Ribosome.spout(self) -> Vec2 { @at + @up * 1.3 }

// Leaves its strand, and coasts on a little way.
pub fn Ribosome.let_go(edit self, home: Cell) {
  @job = :idle(home.confine(@at + @up.perpendicular() * (@winding * 4), 3))
  (@waited, @called) = (0, 0)
}

pub fn Ribosome.move_on(edit self) {
  @job = :reading(1)
  (@waited, @called) = (0, 0)
}

pub fn Ribosome.wander(edit self, goal: Vec2, home: Cell, edit rng: Rng) {
  @at = step_toward(@at, goal, 1.3)
  @up = turn_toward(@up, goal - @at, 0.25)
  if @at == goal { @job = :idle(home.random_point(edit rng, 3)) }
}

// Heads for the start of a rope, and returns true once it's there.
pub fn Ribosome.approach(edit self, rope: Rope) -> Bool {
  @at = step_toward(@at, rope.point(0), min(2 + (rope.point(0) - @at).length() * 1.5, 9))
  @up = turn_toward(@up, rope.up(0), 4)
  @at == rope.point(0)
}

// Stays on its rope, and slides along it as far as this word.
pub fn Ribosome.ride(edit self, rope: Rope, word: Size, has_room: Bool) {
  :reading(before) = @job else panic("a reader on a strand is reading")
  lag = max(before - slide_speed * tick, 0)
  along = F32(word) - lag
  @job = :reading(lag)
  @at = rope.point(along)
  @up = turn_toward(@up, rope.up(along), 20)
  @winding = rope.winding
  @waited += tick
  @called = if has_room { @called + tick } else { 0 }
}

// Goes straight to its word, with its tail, in case an edit has moved that.
pub fn Ribosome.sit(edit self, rope: Rope, word: Size) {
  :reading(lag) = @job else panic("a reader on a strand is reading")
  along = F32(word) - lag
  shift = rope.point(along) - @at
  for edit link in @tail.links { link.at += shift }
  (@at, @up, @winding) = (rope.point(along), rope.up(along), rope.winding)
}

pub fn Ribosome.update_look(edit self) {
  @assembled = if @is_reading() {
    mix(@assembled, 1, 7 * tick)
  } else {
    mix(@assembled, 0, 3 * tick)
  }

  @alarm = mix(@alarm, smoothstep(patience - 1, patience + 1, @waited), 1.2 * tick)
}

// Call this whenever a body may have moved.
pub fn keep_apart(edit bodies: [Ribosome]) {
  give_way(edit bodies)
  squeeze(edit bodies)
}

// Bodies are soft. Where a strand is bent hard or crushed, its readers shrink until they just
// touch.
fn squeeze(edit bodies: [Ribosome]) {
  for edit body in bodies { body.radius = full_radius }
  for later in 0..bodies.size {
    for earlier in 0..later {
      if not (bodies[later].is_reading() and bodies[earlier].is_reading()) { continue }
      half_gap = (bodies[later].middle() - bodies[earlier].middle()).length() / 2
      bodies[later].radius = min(bodies[later].radius, half_gap)
      bodies[earlier].radius = min(bodies[earlier].radius, half_gap)
    }
  }
}

// The nearer a reader that's off its strand is to a seated one, the further it has fallen apart.
fn give_way(edit bodies: [Ribosome]) {
  seats = bodies.filter(body => body.is_reading()).map(body => body.at)
  for edit body in bodies {
    if body.is_reading() { continue }
    for seat in seats {
      most = smoothstep(2, 3, (seat - body.at).length())
      (body.assembled, body.alarm) = (min(body.assembled, most), min(body.alarm, most))
    }
  }
}
