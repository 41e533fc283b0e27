import shading { Vec2, vec2 }
import ./draft { Draft, StrandDraft, draft_of }
import ./lessons { Lesson }
import ./motion/cell { either_cell, ticks_a_second }
import ./rules/code { Bead }
import ./rules/strand { positions }
import ./world {
  clear_tallies, coming_for, count_chains, expect_agreement, expect_whole_readers_apart, new_chains,
  step_and_check,
}

const rare_spot = Spot { track: 0, word: 21 }

test "a plentiful synonym dissolves the jam, and the chains come out the same" {
  var world = World(:rare_word, either_cell())
  words = copy world.tracks[0].strand.words
  before = count_chains(edit world, 120)[0]
  swap_word(edit world, rare_spot, :cgu)
  expect count_chains(edit world, 120)[0] >= 2 * before
  expect world.curls.all(finished => code.matches(finished.beads, words))
}

// The words for serine in a strand, in order.
fn serines(world: World, track: Size) -> List<Word> {
  world.tracks[track].strand.words.filter(word => word.bead == :serine)
}

test "a swap throughout changes the word that was picked, and not its synonyms or another strand" {
  var world = World(:rivals)
  swap_word(edit world, Spot { track: 0, word: 15 }, :ucc)
  expect serines(world, 0) == [:uca, :ucc, :uca, :uca, :uca]
  swap_throughout(edit world, Spot { track: 0, word: 17 }, :agc)
  expect serines(world, 0) == [:agc, :ucc, :agc, :agc, :agc]
  swap_throughout(edit world, Spot { track: 0, word: 15 }, :uca)
  expect serines(world, 0) == [:agc, :uca, :agc, :agc, :agc] and serines(world, 1) == [:ucc]
}

test "the pieces of a cut strand each make their own chain" {
  var world = World(:rare_word)
  words = copy world.tracks[1].strand.words
  cut(edit world, Spot { track: 1, word: 10 })
  expect world.tracks.map(track => (track.name, track.strand.words.size))
    == [("A", 30), ("B", 10), ("C", 20)]
  expect world.crumbs.size == 10 * world.tracks[2].strand.readers.size > 0
  world.run(40)
  expect world.curls.any(finished => code.matches(finished.beads, words[..10]))
  expect world.curls.any(finished => code.matches(finished.beads, words[10..]))
}

test "joining the pieces mends a strand, and cutting a loop moves its start" {
  var world = World(:rare_word)
  words = copy world.tracks[0].strand.words
  cut(edit world, rare_spot)
  join(edit world, 2, 0)
  expect world.tracks[1].strand.words == words[21..] + words[..21]
  join(edit world, 1, 1)
  cut(edit world, Spot { track: 1, word: 9 })
  expect world.tracks[1].strand.words == words and not world.tracks[1].strand.is_loop
}

test "an edit that the cell has no room for is refused" {
  var world = World(:rare_word)
  expect cut(edit world, Spot { track: 0, word: 2 }) fails Refusal.near_an_end
  expect join(edit world, 0, 1) fails Refusal.too_long
  for piece in 1..=6 { cut(edit world, Spot { track: 0, word: 30 - piece * 3 }) }
  expect cut(edit world, Spot { track: 1, word: 9 }) fails Refusal.crowded
  expect join(edit world, 2, 2) fails Refusal.short_loop
  join(edit world, 0, 0)
}

test "a strand can have 48 words but not 49, and a loop 12 but not 11" {
  var world = World(:rare_word)
  cut(edit world, Spot { track: 1, word: 19 })
  expect join(edit world, 0, 1) fails Refusal.too_long
  expect Refusal.too_long.reason == "The cell only has room for a strand of 48 words."
  expect join(edit world, 2, 2) fails Refusal.short_loop
  cut(edit world, Spot { track: 0, word: 18 })
  join(edit world, 3, 3)
  join(edit world, 1, 2)
  join(edit world, 0, 1)
  expect world.tracks.map(track => (track.strand.words.size, track.strand.is_loop))
    == [(48, false), (12, true)]
}

test "when a loop is cut, the readers beyond the cut carry on, and the others let go" {
  var world = World(:rare_word)
  join(edit world, 0, 0)
  before = positions(world.tracks[0].strand)
  cut(edit world, Spot { track: 0, word: 12 })
  beyond = before.filter(((_, at)) => at >= 12)
  expect 0 < beyond.size < before.size
  expect positions(world.tracks[0].strand) == beyond.map(((id, at)) => (id, at - 12))
  for (id, at) in before { expect world.ribosomes[id].is_reading() == (at >= 12) }
  expect world.crumbs.size == before.sum(((_, at)) => min(at, 12))
}

test "a closed loop parts where it's cut, and one that's still wide open stays as it lies" {
  var world = World(:rare_word)
  join(edit world, 0, 0)
  (seconds, first_knot) = each((0, 0), (8, 12))
  world.run(seconds)
  knots = copy world.tracks[0].rope.knots
  cut(edit world, Spot { track: 0, word: 12 })
  expect world.tracks[0].rope.knots == knots[first_knot..] + knots[..first_knot]
}

test "when the words move along a rope, no whole reader is left where another has been put" {
  var world = World(:rare_word)
  join(edit world, 0, 0)
  cut(edit world, Spot { track: 0, word: each(11, 12, 13) })
  expect_whole_readers_apart(world)
}

test "a cut within two words of a loop's join just undoes the join" {
  var world = World(:rare_word)
  join(edit world, 0, 0)
  before = copy world.tracks[0]
  (word, start) = each((0, 0), (2, 0), (3, 3), (27, 27), (28, 0), (29, 0))
  cut(edit world, Spot { track: 0, word })
  expect world.tracks[0].strand.words == before.strand.words[start..] + before.strand.words[..start]
  expect start > 0 or positions(world.tracks[0].strand) == positions(before.strand)
}

test "a strand keeps its name and its count of chains through a cut, a join and a loop" {
  var world = World(:rare_word)
  cut(edit world, Spot { track: 1, word: 10 })
  join(edit world, 1, 0)
  join(edit world, 0, 0)
  cut(edit world, Spot { track: 0, word: 9 })
  cut(edit world, Spot { track: 1, word: 9 })
  expect world.tracks.map(track => (track.name, track.tally.total))
    == [("B", 3), ("C", 0), ("A", 0)]
}

test "a loop's ends soon meet, even between other strands and loops" {
  var world = World(Lesson.all[each(0..Lesson.all.size)])
  for turn in 1..=world.tracks.size {
    index = turn % world.tracks.size
    join(edit world, index, index)
    world.run(8)
    expect world.tracks[index].rope.is_linked
  }
}

test "so do those of the shortest loop and the longest" {
  var world = World(:rare_word)
  cut(edit world, Spot { track: 1, word: 18 })
  join(edit world, 0, 1)
  world.run(10)
  for index in 0..2 { join(edit world, index, index) }
  world.run(15)
  expect world.tracks.map(track => (track.strand.words.size, track.rope.is_linked))
    == [(48, true), (12, true)]
}

// ## Mutating

// The chains that are finished in the next so many seconds.
fn chains_made(edit world: World, seconds: Int) -> List<List<Bead>> {
  var made = List<List<Bead>>()
  for _ in 0..seconds * ticks_a_second {
    world.step()
    made.extend(new_chains(world))
  }

  made
}

test "with its rare word mutated, A keeps up with B, and their chains differ in bead 22 alone" {
  set_time_limit(5m)
  var world = World(:rare_word, either_cell())
  before = positions(world.tracks[0].strand)
  mutate(edit world, rare_spot, :ggc)
  expect before.size == 8 and positions(world.tracks[0].strand) == before

  clear_tallies(edit world)
  made = chains_made(edit world, 300)
  (ours, theirs) = (world.tracks[0].tally.total, world.tracks[1].tally.total)
  expect ours * 4 >= theirs * 3 > 0

  usual = world.tracks[1].strand.words.map(word => word.bead)
  mutant = usual[..21] + [Bead.glycine] + usual[22..]
  expect usual[21] == :arginine and made.size == ours + theirs
  expect made.count(chain => chain == mutant) == ours
  expect made.count(chain => chain == usual) == theirs
}

test "a reader that's waiting at a mutated word sends the old carrier away, and calls the new" {
  var world = World(:rare_word)
  waiting = world.tracks[0].strand.readers[0].id
  while coming_for(world, waiting).is_empty() { world.step() }
  expect coming_for(world, waiting) == [:agg]
  mutate(edit world, rare_spot, :gga)
  world.step()
  expect coming_for(world, waiting) == [:gga] and world.swarm.free_carriers(:agg).size == 1
  while world.tracks[0].strand.readers[0].at == 21 { step_and_check(edit world) }
  expect world.swarm.free_carriers(:gga).is_empty() and world.swarm.free_carriers(:agg).size == 1
}

test "growing chains show a mutation at once and finish with it, and curls stay as they are" {
  set_time_limit(5m)
  var world = World(:rare_word)
  if each(false, true) { join(edit world, 1, 1) }
  before = copy world
  mutate(edit world, Spot { track: 1, word: 0 }, :agc)
  expect positions(world.tracks[1].strand) == positions(before.tracks[1].strand)
  expect world.curls.size == 4 and world.curls.all(finished => finished.beads[0] == :glycine)

  leaders = world.tracks.map(track => world.ribosomes[track.strand.readers[0].id])
  expect leaders.map(body => body.tail.links[0].bead) == [:glycine, :serine]
  expect_agreement(world)
  made = chains_made(edit world, 30)
  finished_by_b = world.tracks[1].tally.total - before.tracks[1].tally.total
  expect made.count(chain => chain[0] == :serine) == finished_by_b > 0
}

// A lesson with one loop of twelve words. UCA has 20 carriers, and AGG has 1.
fn lone_loop(letters: Str, readers: Int) -> World {
  var typed = Draft { ..draft_of([StrandDraft { letters, is_loop: true }]), readers: "{readers}" }
  typed.carriers[Int(Word.uca)] = "20"
  typed.carriers[Int(Word.agg)] = "1"
  World.planned(typed.to_plan() else panic("it has no mistake"))
}

test "a loop of leucines stays closed when its last word is mutated, and each chain ends in serine" {
  set_time_limit(5m)
  var world = lone_loop("CUG".repeat(12), readers: 1)
  world.run(each(0..6))
  mutate(edit world, Spot { track: 0, word: 11 }, :uca)
  made = chains_made(edit world, 90)
  expect world.tracks[0].strand.is_loop and world.tracks[0].rope.is_linked and made.size >= 3
  expect made.all(chain => chain == List.filled(11, Bead.leucine) + [Bead.serine])
}

test "a queue that reaches back across a loop's join keeps its places" {
  var world = lone_loop("CUG AGG {"CUG".repeat(10)}", readers: 2)
  world.run(2)
  before = positions(world.tracks[0].strand)
  expect before.map(((_, at)) => at) == [10, 1]
  mutate(edit world, Spot { track: 0, word: 1 }, :uca)
  expect positions(world.tracks[0].strand) == before
  made = chains_made(edit world, 20)
  expect made.size >= 2 and made.all(chain => chain[1] == :serine)
}

// ## Dropping one strand on another

// What a strand would be joined to, if it were held by this word and dropped at `goal`.
fn dropped(world: World, track: Size, word: Size, goal: Vec2) -> Size? {
  partner(world, Grip { spot: Spot { track, word }, goal })
}

// A is cut into ten words and twenty, and the second piece is C.
fn after_a_cut() -> World {
  var world = World(:rare_word)
  cut(edit world, Spot { track: 0, word: 10 })
  world
}

test "a strand is only joined if it's held by its last two words, and dropped near a start" {
  world = after_a_cut()
  knob = world.tracks[2].rope.knots[0]
  expect [7, 8, 9].map(word => dropped(world, 0, word, knob)) == [none, some(2), some(2)]
  expect [2.9, 3.1].map(off => dropped(world, 0, 9, knob + vec2(0, F32(off)))) == [some(2), none]

  // The pointer can get to B's start, but the end that it's pulling has been left behind.
  expect dropped(world, 0, 9, world.tracks[1].rope.knots[0]) is none
}

test "nothing is joined to a loop, and a loop is joined to nothing" {
  var world = World(:rare_word)
  cut(edit world, Spot { track: 0, word: 15 })
  knob = world.tracks[2].rope.knots[0]
  expect dropped(world, 0, 14, knob) == some(2)
  looped = each(0, 2)
  join(edit world, looped, looped)
  expect dropped(world, 0, 14, knob) is none
}

test "a piece that's dropped on a start is joined to that one, even if its own start is near" {
  var world = after_a_cut()
  cut(edit world, Spot { track: 2, word: 3 })
  knob = world.tracks[3].rope.knots[0]
  expect dropped(world, 2, 2, knob) == some(3)
  expect dropped(world, 2, 2, knob.mix(world.tracks[2].rope.knots[0], 0.3)) == some(3)
}

test "a three-word piece that's moved through open water isn't offered a join" {
  var world = World(:rare_word)
  cut(edit world, Spot { track: 0, word: 27 })
  world.run(2)
  end = Spot { track: 2, word: 2 }
  held = Grip { spot: end, goal: world.position(end) + vec2(0, -3) }
  world.grip = held
  world.run(1)
  expect partner(world, held) is none
}
