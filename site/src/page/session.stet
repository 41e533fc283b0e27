// The world that the page shows, and its clock. Only this file changes them.
import shading { Vec2 }
import widgets/toasts
import ../edits
import ../motion/cell { Cell, tick }
import ../plan { Plan }
import ../rules/code { Word }
import ../setup { Setup }
import ../world { Grip, Spot, World }
import ./address

const fast_speed = 4
const nudge_length: F32 = 1.5

pub var lesson = Setup.built_in(:rare_word)
pub var world = World(:rare_word, cell_for_window())
pub var is_paused = Window.matches_media("(prefers-reduced-motion: reduce)")
pub var is_fast = false

// The lesson on the fifth tab, which stays there while another is showing.
pub var own_lesson: Plan? = none

// The word whose card is open.
pub var picked: Spot? = none

// Each pick gets a card of its own, which stays as it steps from word to word.
pub var pick_count = 0

// Seconds that have passed, but don't yet add up to a step.
var unspent: F32 = tick / 4

fn cell_for_window() -> Cell {
  (width, height) = Window.size()
  Cell { is_upright: height > width }
}

pub fn start(chosen: Setup) { show(chosen, chosen.begin(cell_for_window())) }

// `replaced` is a lesson that Undo has just taken off the fifth tab.
fn show(chosen: Setup, take next: World, replaced: Plan? = none) {
  var losses = List<Text>()
  if replaced is some(own) { losses.push("The lesson \"{own.title}\" was replaced.") }
  if @lesson.was_edited(@world.tracks) {
    losses.push("Your changes to \"{@lesson.title()}\" were cleared.")
  }

  if not losses.is_empty() {
    offer_undo(losses.join(" "), @lesson, World { ..@world, grip: none }, replaced)
  }

  @lesson = chosen
  if chosen is :written(own) { @own_lesson = own }
  @picked = none
  @world = next
  address.follow(chosen)
}

action offer_undo(said: Text, left: Setup, cleared: World, replaced: Plan?) {
  overlap if running

  if await toasts.show_with_button(said, "Undo") { undo(left, cleared, replaced) }
}

// Goes back to a cell, and puts `restored` back on the fifth tab, even if that wasn't showing.
fn undo(left: Setup, cleared: World, restored: Plan?) {
  claim if old @own_lesson is some(lost) and @own_lesson != lost {
    offer_undo(replaced: some(lost)) called
  }

  fifth: Plan? = if left is :written(own) { own } else { restored else @own_lesson }
  show(left, cleared, replaced: if fifth == @own_lesson { none } else { @own_lesson })
  @own_lesson = fifth
}

pub fn toggle_pause() { @is_paused = not @is_paused }

pub fn toggle_speed() { @is_fast = not @is_fast }

// Steps are all the same length. A hidden tab gets no frames, so the gap is limited.
pub fn pass_time(seconds: F32) {
  if @is_paused { return }
  @unspent = min(@unspent + seconds, 4.25 * tick)
  while @unspent >= tick {
    @unspent -= tick
    for _ in 0..(if @is_fast { fast_speed } else { 1 }) { @world.step() }
  }
}

// ## Editing

pub fn pick(spot: Spot?) {
  @picked = spot
  @pick_count += 1
}

pub fn pick_neighbor(step: Int) {
  spot = @picked else return
  length = @world.tracks[spot.track].strand.words.size
  @picked = Spot { ..spot, word: (spot.word + step).floor_mod(length) }
}

// The card closes, so that the student can see what happens.
pub fn swap_word(spot: Spot, word: Word, is_throughout: Bool) {
  if is_throughout {
    edits.swap_throughout(edit @world, spot, word)
  } else {
    edits.swap_word(edit @world, spot, word)
  }

  @picked = none
}

pub fn mutate(spot: Spot, word: Word) {
  was = @world.word_at(spot).bead
  edits.mutate(edit @world, spot, word)
  @picked = none
  place = "Word {spot.word + 1} of strand {@world.tracks[spot.track].name}"
  toasts.show("{place} now means {word.bead.name}, not {was.name}.")
}

pub fn cut(spot: Spot) {
  @picked = none
  edits.cut(edit @world, spot) catch refusal { toasts.show(refusal.reason) }
}

pub fn toggle_loop(track: Size) {
  if @world.tracks[track].strand.is_loop {
    cut(Spot { track, word: 0 })
  } else {
    join(track, track)
  }
}

fn join(front: Size, back: Size) {
  @picked = none
  edits.join(edit @world, front, back) catch refusal { toasts.show(refusal.reason) }
}

pub fn hold(grip: Grip?) { @world.grip = grip }

// The keyboard's drag, which takes a strand by its end. Each call moves the goal a little.
pub fn nudge(track: Size, way: Vec2) {
  spot = Spot { track, word: @world.tracks[track].strand.words.size - 1 }
  from = if @world.grip is some(held) and held.spot == spot {
    held.goal
  } else {
    @world.position(spot)
  }

  hold(Grip { spot, goal: @world.cell.confine(from + way * nudge_length, 2) })
}

// A strand's end that's dropped on a start is joined to it.
pub fn release() {
  held = @world.grip.take() else return
  if edits.partner(@world, held) is some(back) { join(held.spot.track, back) }
}
