// The stages of closing a loop. The longer that a ring's ends take to meet, the rougher it gets.
// They're in order here, and each goes on through those after it. rope.stet acts them out.
import shading { mix }
import ./cell { tick }

// `waited` is how many seconds a ring has been closing for. It's 0 for any other rope, which is at
// none of the stages.
pub type Closing { waited: F32 }

pub fn Closing.new() -> Closing { Closing { waited: 0 } }

pub fn Closing.step(edit self, is_closing: Bool) {
  @waited = if is_closing { @waited + tick } else { 0 }
}

// ## Stiffening

// A ring stiffens first, to push others aside. If it did so at once, its ends would flick.
const stiffening_time: F32 = 0.5
const usual_stiffness: F32 = 0.06
const full_stiffness: F32 = 0.15

pub fn Closing.stiffness(self) -> F32 {
  mix(usual_stiffness, full_stiffness, min(@waited / stiffening_time, 1))
}

// ## Short of room

// A ring that's still open after this many seconds is short of room, and its neighbors move off.
const patience: F32 = 3

pub fn Closing.is_short_of_room(self) -> Bool { @waited > patience }

// ## Wedged

// After this many it's wedged or tangled. It slides off a rope that lies across it, no longer keeps
// its ends from the membrane, and parts from its neighbors faster and faster.
const last_resort: F32 = 6
const most_haste: F32 = 2

pub fn Closing.is_wedged(self) -> Bool { @waited > last_resort }

// How many times as fast as usual it parts from a neighbor.
pub fn Closing.haste(self) -> F32 { (@waited / last_resort).clamp(1, most_haste) }

// ## Stalled

// After this many its neighbors have nowhere to go. It turns its ends away from the membrane, and
// curls harder and harder.
const stalemate: F32 = 8
const urge_doubling_time: F32 = 2
const most_urge: F32 = 3

pub fn Closing.is_stalled(self) -> Bool { @waited > stalemate }

// How many times as hard as usual it curls.
pub fn Closing.urge(self) -> F32 {
  (1 + (@waited - stalemate) / urge_doubling_time).clamp(1, most_urge)
}
