// The body of a reader. Off a strand it falls into its two halves, which drift in the background.
import random { Rng }
import shading { Vec2, mix, smoothstep, vec2 }
import ./cell { Cell, step_toward, tick, turn_toward }
import ./rope { Rope }
import ./tail { Tail }

const slide_speed: F32 = 2.6

// A reader counts as stuck once it has stood still for this many seconds.
const patience: F32 = 3

// `along` trails a little behind the word that's being read, so that the reader slides there.
pub type Job = idle(goal: Vec2) | boarding(track: Size) | reading(along: F32)

// `assembled` goes from 0 to 1 as its halves close on a strand, and `alarm` as it gets stuck.
pub data Ribosome {
  at: Vec2,
  job: Job,
  up: Vec2 = vec2(0, -1),
  tail: Tail = Tail {},
  waited: F32 = 0,
  assembled: F32 = 0,
  alarm: F32 = 0,
}

pub fn Ribosome.new(at: Vec2) -> Ribosome { Ribosome { at, job: :idle(at) } }

pub fn Ribosome.is_stuck(self) -> Bool { @waited > patience }

// Where its chain grows from, which is where a carrier holds out its bead.
pub fn Ribosome.spout(self) -> Vec2 { @at + @up * 1.3 }

// Leaves its strand, and coasts on a little way.
pub fn Ribosome.let_go(edit self, home: Cell) {
  @job = :idle(home.confine(@at + @up.perpendicular() * 4.0, 3))
  @waited = 0
}

pub fn Ribosome.wander(edit self, goal: Vec2, home: Cell, edit rng: Rng) {
  @at = step_toward(@at, goal, 1.3)
  @up = turn_toward(@up, goal - @at, 0.25)
  if @at == goal { @job = :idle(home.random_point(edit rng, 3)) }
}

// Heads for the start of a rope, and returns true once it's there.
pub fn Ribosome.approach(edit self, rope: Rope) -> Bool {
  @at = step_toward(@at, rope.point(0), min(2 + (rope.point(0) - @at).length() * 1.5, 9))
  @up = turn_toward(@up, rope.up(0), 4)
  @at == rope.point(0)
}

// Stays on its rope, and slides along it as far as this word.
pub fn Ribosome.ride(edit self, rope: Rope, word: Size) {
  :reading(before) = @job else panic("a reader on a strand is reading")
  along = min(before + slide_speed * tick, F32(word))
  @job = :reading(along)
  @at = rope.point(along)
  @up = turn_toward(@up, rope.up(along), 20)
  @waited += tick
}

pub fn Ribosome.update_look(edit self) {
  @assembled = if @job is :reading(_) {
    mix(@assembled, 1, 7 * tick)
  } else {
    mix(@assembled, 0, 3 * tick)
  }

  @alarm = mix(@alarm, smoothstep(patience - 1, patience + 1, @waited), 1.2 * tick)
}
