// Any lesson that's accepted has to lie well in the cell, and keep the rules.
import random { Rng }
import ./draft { Draft, StrandDraft, draft_of, strand_of }
import ./drawing/carriers
import ./drawing/markers
import ./drawing/words
import ./edits
import ./loops { all_closed, describe, tightest_seat }
import ./motion/cell { either_cell, ticks_a_second }
import ./world { Deed, Play, World, act, step_and_check, step_ropes }

// Strands are written as their lengths, with loops in parentheses: "30 (12)".
pub fn plan_of(strands: Str) -> Plan {
  typed = strands.split(' ').list().map(part => {
    length = part.replace("(", "").replace(")", "").to_int() else panic("it's not a length")
    strand_of(length, part.starts_with("("))
  })

  draft_of(typed).to_plan() else panic("it's outside the limits")
}

// Half of these have all 96 words, or as many as their strands can hold.
pub fn random_strands(edit rng: Rng) -> Text {
  var lengths = List.filled(1 + rng.below(8), 3)
  total = min(if rng.chance(0.5) { 96 } else { 24 + rng.below(73) }, lengths.size * 48)
  while lengths.sum() < total {
    (spare, k) = (total - lengths.sum(), rng.below(lengths.size))
    lengths[k] = min(lengths[k] + min(1 + rng.below([3, 12, 45][rng.below(3)]), spare), 48)
  }

  lengths.map(n => if n >= 12 and rng.chance(0.6) { "({n})" } else { "{n}" }).join(" ")
}

fn nearest_approach(world: World) -> F32 {
  var least: F32 = 99
  for later, track in world.tracks {
    for other in world.tracks[..later] {
      for ours in track.rope.knots {
        for theirs in other.rope.knots { least = min(least, (ours - theirs).length()) }
      }
    }
  }

  least
}

// Knots are a unit apart, so ropes whose knots are 3 apart can't cross, and their readers can pass.
fn expect_well_laid(world: World) {
  expect all_closed(world) and nearest_approach(world) > 3
  for track in world.tracks {
    expect track.rope.knots.all(knot => world.cell.depth(knot) > 3)
      and tightest_seat(track.rope) > 1.15
  }
}

test "any lesson's strands lie apart in the cell, with its loops closed, and stay that way" (
  home: Cell,
  seed: u64,
) {
  set_time_limit(10m)
  var rng = random.new(seed)
  var world = World.planned(plan_of(random_strands(edit rng)), home)
  for _ in 0..20 {
    expect_well_laid(world)
    for _ in 0..ticks_a_second { step_ropes(edit world) }
  }
}

test "the fullest lessons lie apart, and every strand finishes a chain within two minutes" {
  set_time_limit(10m)
  (strands, expected) = each(
    ("(12) ".repeat(8).trim(), "A(12) B(12) C(12) D(12) E(12) F(12) G(12) H(12)"),
    ("(48) (48)", "A(48) B(48)"),
    ("(48) 48", "A(48) B48"),
    ("48 48", "A48 B48"),
    ("3 (48) 42 3", "A3 B(48) C42 D3"),
  )
  var world = World.planned(plan_of(strands), either_cell())
  expect world.swarm.swimmers.size == 648 and world.ribosomes.size == 30

  // A new world has already run for ten seconds.
  for _ in 0..110 {
    for _ in 0..ticks_a_second { step_and_check(edit world) }
    expect_well_laid(world)
    expect describe(world) == expected
  }

  expect world.tracks.all(track => track.tally.total > 0)
}

test "strands that have room lie straight along the cell, in order, as in a built-in lesson" {
  [first, second] = plan_of("30 30").tracks(Cell {}) else panic("there are two strands")
  expect [first, second].all(track => track.rope.end().x - track.rope.knots[0].x > 28.9)
  expect first.rope.center().y < second.rope.center().y
}

test "whatever is done to any lesson, the bodies agree with the rules, and no carrier is lost" (
  home: Cell,
  seed: u64,
  readers: ReaderCount,
  counts: [stock.CarrierCount; 18],
  plays: [Play; 5],
) {
  set_time_limit(10m)
  var rng = random.new(seed)
  written = Plan { ..plan_of(random_strands(edit rng)), readers, stock: Stock { counts } }
  var world = World.planned(written, home)
  for play in plays {
    act(edit world, play) catch edits.Refusal(_) { continue }
    for _ in 0..60 { step_and_check(edit world) }
  }

  fleet = world.swarm.fleet.carriers
  expect Word.all.map(word => fleet.count(carrier => carrier.kind == word)) == counts
  expect world.ribosomes.size == readers
}

// A's chains in five minutes, as a share of B's.
fn share_of_rival(take world: World) -> F64 {
  world.run(300)
  F64(world.tracks[0].tally.total) / F64(world.tracks[1].tally.total)
}

test "with 36 carriers for the rare word, its strand keeps up with its twin" {
  set_time_limit(10m)
  given = World(:rare_word, either_cell())
  var typed = Draft("Plenty", "", given)
  typed.carriers[Int(Word.agg)] = "36"
  eased = World.planned(typed.to_plan() else panic("it has no mistake"), given.cell)
  expect eased.swarm.swimmers.size == 275 and eased.tracks[0].strand.words[21] == :agg
  expect share_of_rival(eased) >= 0.75 and share_of_rival(given) < 0.5
}

test "a lone reader on a lone strand makes the chain that was typed, again and again" {
  set_time_limit(5m)
  var typed = Draft { ..draft_of([StrandDraft { letters: "atcggc ctg\nA GG" }]), readers: "1" }
  for (word, count) in [(Word.auc, 10), (Word.ggc, 9), (Word.cug, 2), (Word.agg, 1)] {
    typed.carriers[Int(word)] = "{count}"
  }

  var world = World.planned(typed.to_plan() else panic("it has no mistake"), either_cell())
  expect words.tiles(world.tracks[0], world.stock()).map(tile => tile.supply)
    == [:plentiful, :scarce, :scarce, :rare]
  world.run(55)
  expect world.curls.size >= 3
  expect world.curls.all(made => made.beads == [:isoleucine, :glycine, :leucine, :arginine])
}

test "carriers' badges and a jam's dotted lines go by the lesson's own numbers" {
  var typed = Draft { ..draft_of([StrandDraft { letters: "CUG CUG CUG" }]), readers: "1" }
  typed.carriers[Int(Word.cug)] = "1"
  var world = World.planned(typed.to_plan() else panic("it has no mistake")), most_lines = 0
  badges = carriers.clovers(world.swarm).map(clover => clover.supply)
  expect badges[0] == :rare and badges[1..] == List.filled(17 * 36, stock.Supply.plentiful)
  for _ in 0..20 {
    world.run(1)
    most_lines = max(most_lines, markers.tethers(world).size)
  }

  expect most_lines == 1
}
