// How many chains a strand has made, and how quickly it's making them.
import ./motion/cell { ticks_a_second }

const minute = 60 * ticks_a_second

// `recent` has the tick at which each chain of the last minute was finished.
pub type Tally { pub readonly total: Int = 0, ticks: Int = 0, recent: List<Int> = [] }

pub fn Tally.new() -> Tally { Tally {} }

pub fn Tally.add_chain(edit self) {
  @total += 1
  @recent.push(@ticks)
}

pub fn Tally.step(edit self) {
  @ticks += 1
  since = @ticks - minute
  @recent.retain(finished => finished > since)
}

// A young strand's count is scaled up to a minute, but no more than threefold, or it would jump
// about.
pub fn Tally.chains_a_minute(self) -> Int {
  @recent.size * minute / @ticks.clamp(minute / 3, minute)
}
