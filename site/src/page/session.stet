// The world that the page shows, and its clock. Only this file changes them.
import shading { Vec2 }
import widgets/toasts
import ../edits
import ../motion/cell { Cell, tick }
import ../plan { Plan }
import ../rules/code { Word }
import ../setup { Setup }
import ../world { Grip, Spot, World }
import ./address

const fast_speed = 4
const nudge_length: F32 = 1.5

// What the cell that's showing was started from.
pub var setup = Setup.built_in(:rare_word)
pub var world = World(:rare_word, cell_for_window())
pub var is_paused = Window.matches_media("(prefers-reduced-motion: reduce)")
pub var is_fast = false

// The lesson on the fifth tab, which stays there while another is showing.
pub var own_lesson: Plan? = none

// The word whose card is open.
pub var picked: Spot? = none

// Each pick gets a card of its own, which stays as it steps from word to word.
pub var pick_count = 0

// Seconds that have passed, but don't yet add up to a step.
var unspent: F32 = tick / 4

fn cell_for_window() -> Cell {
  (width, height) = Window.size()
  Cell { is_upright: height > width }
}

// ## Starting a lesson, and Undo

// What Undo brings back: a cell as it was left, and what that was started from. An earlier Undo may
// also have taken a lesson off the fifth tab, which is then `replaced`.
data Offer { message: Text, setup: Setup, world: World, replaced: Plan? }

// This only changes the cell. The page calls `controls.start_afresh`, which resets the rest too.
pub fn start(chosen: Setup) {
  fresh = chosen.begin(cell_for_window())
  if way_back(none) is some(offer) { offer_undo(offer) }
  show(chosen, fresh)
  if chosen is :written(own) { @own_lesson = own }
}

fn undo(taken: Offer) {
  claim if old @own_lesson is some(lost) and @own_lesson != lost {
    any way_back(_) returned some(offer) { offer.replaced == lost and offer_undo(offer) called }
  }

  // A lesson that was replaced goes back on the fifth tab, even if that wasn't showing.
  fifth: Plan? = if taken.setup is :written(own) { own } else { taken.replaced else @own_lesson }
  replaced = if fifth == @own_lesson { none } else { @own_lesson }
  if way_back(replaced) is some(offer) { offer_undo(offer) }
  show(taken.setup, taken.world)
  @own_lesson = fifth
}

fn show(chosen: Setup, take next: World) {
  @setup = chosen
  @world = next
  @picked = none
  address.follow(chosen)
}

// The offer to make as the cell that's showing goes. It's none if no edit or lesson would be lost.
fn way_back(replaced: Plan?) -> Offer? {
  var losses = List<Text>()
  if replaced is some(own) { losses.push("The lesson \"{own.title}\" was replaced.") }
  if @setup.was_edited(@world.tracks) {
    losses.push("Your changes to \"{@setup.title()}\" were cleared.")
  }

  if losses.is_empty() { return none }
  Offer {
    message: losses.join(" "),
    setup: @setup,
    world: World { ..@world, grip: none },
    replaced,
  }
}

action offer_undo(offer: Offer) {
  overlap if running

  if await toasts.show_with_button(offer.message, "Undo") { undo(offer) }
}

// ## The clock

pub fn toggle_pause() { @is_paused = not @is_paused }

pub fn toggle_speed() { @is_fast = not @is_fast }

// Steps are all the same length. A hidden tab gets no frames, so the gap is limited.
pub fn pass_time(seconds: F32) {
  if @is_paused { return }
  @unspent = min(@unspent + seconds, 4.25 * tick)
  while @unspent >= tick {
    @unspent -= tick
    for _ in 0..(if @is_fast { fast_speed } else { 1 }) { @world.step() }
  }
}

// ## Editing

pub fn pick(spot: Spot?) {
  @picked = spot
  @pick_count += 1
}

pub fn pick_neighbor(step: Int) {
  spot = @picked else return
  length = @world.tracks[spot.track].strand.words.size
  @picked = Spot { ..spot, word: (spot.word + step).floor_mod(length) }
}

// The card closes, so that the student can see what happens.
pub fn swap_word(spot: Spot, word: Word, is_throughout: Bool) {
  if is_throughout {
    edits.swap_throughout(edit @world, spot, word)
  } else {
    edits.swap_word(edit @world, spot, word)
  }

  @picked = none
}

pub fn mutate(spot: Spot, word: Word) {
  was = @world.word_at(spot).bead
  edits.mutate(edit @world, spot, word)
  @picked = none
  place = "Word {spot.word + 1} of strand {@world.tracks[spot.track].name}"
  toasts.show("{place} now means {word.bead.name}, not {was.name}.")
}

pub fn cut(spot: Spot) {
  @picked = none
  edits.cut(edit @world, spot) catch refusal { toasts.show(refusal.reason) }
}

pub fn toggle_loop(track: Size) {
  if @world.tracks[track].strand.is_loop {
    cut(Spot { track, word: 0 })
  } else {
    join(track, track)
  }
}

fn join(front: Size, back: Size) {
  @picked = none
  edits.join(edit @world, front, back) catch refusal { toasts.show(refusal.reason) }
}

pub fn hold(grip: Grip?) { @world.grip = grip }

// The keyboard's drag, which takes a strand by its end. Each call moves the goal a little.
pub fn nudge(track: Size, way: Vec2) {
  spot = Spot { track, word: @world.tracks[track].strand.words.size - 1 }
  from = if @world.grip is some(held) and held.spot == spot {
    held.goal
  } else {
    @world.position(spot)
  }

  hold(Grip { spot, goal: @world.cell.confine(from + way * nudge_length, 2) })
}

// A strand's end that's dropped on a start is joined to it.
pub fn release() {
  held = @world.grip.take() else return
  if edits.partner(@world, held) is some(back) { join(held.spot.track, back) }
}
