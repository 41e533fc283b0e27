// All that's in the cell, and the step that moves it on. Nothing here needs a GPU or a page.
import random { Rng }
import shading { Vec2, smoothstep }
import ./lessons { Lesson }
import ./motion/cell { Cell, tick }
import ./motion/crumb { Crumb }
import ./motion/curl { Curl }
import ./motion/ribosome { Ribosome }
import ./motion/rope { clearance }
import ./motion/swarm { Swarm }
import ./plan { Plan }
import ./rules/code { Bead, Word }
import ./rules/stock { Stock }
import ./rules/strand { Reader }
import ./track { Track, shortest_loop }
import ./traffic

// One word of one track, by their positions.
pub data Spot { track: Size, word: Size }

// A word that someone is dragging toward `goal`.
pub data Grip { spot: Spot, goal: Vec2 }

// A reader's id is the position of its body in `ribosomes`.
pub data World {
  cell: Cell,
  tracks: List<Track>,
  ribosomes: List<Ribosome>,
  swarm: Swarm,
  rng: Rng,
  curls: List<Curl> = [],
  crumbs: List<Crumb> = [],
  grip: Grip? = none,
  ticks: Int = 0,
}

// Every edit and every step keeps this true. The limits are written out as README.md gives them,
// so that a slip in one of the code's constants shows.
pub spec fn World.fits_the_cell(self) -> Bool { fit_the_cell(@tracks) }

spec fn fit_the_cell(tracks: [Track]) -> Bool {
  1 <= tracks.size <= 8 and every track in tracks {
    (if track.strand.is_loop { 12 } else { 3 }) <= track.strand.words.size <= 48
      and track.rope.knots.size == track.strand.words.size
      and track.rope.is_ring == track.strand.is_loop
  }
}

pub fn World.new(lesson: Lesson, home: Cell = Cell {}) -> World {
  claim result.swarm.fleet.stock == stock.usual

  World.begun(lesson.tracks(home), lesson.readers, stock.usual, home)
}

pub fn World.planned(written: Plan, home: Cell = Cell {}) -> World {
  // It starts with just the strands and the carriers that were written.
  claim result.fits_the_cell() and result.swarm.fleet.stock == written.stock
  claim result.tracks.size == written.messages.size and every index, message in written.messages {
    result.tracks[index].strand.words == message.words
      and result.tracks[index].strand.is_loop == message.is_loop
  }

  World.begun(written.tracks(home), written.readers, written.stock, home)
}

// A new world has already run for a few seconds, so that everything in it is under way.
fn World.begun(take tracks: List<Track>, readers: Size, given: Stock, home: Cell) -> World {
  claim result.swarm.fleet.stock == given and have_same_messages(old tracks, result.tracks)
  claim if fit_the_cell(old tracks) { result.fits_the_cell() }

  var rng = random.new(1)
  var ribosomes = List.filled_by(readers, _ => Ribosome(home.random_point(edit rng, 3)))
  for track in tracks {
    for reader in track.strand.readers { ribosomes[reader.id].job = :reading(0) }
  }

  var world = World { cell: home, tracks, ribosomes, swarm: Swarm(given, home, edit rng), rng }
  world.run(10)
  world
}

// ## Finding things

pub fn World.stock(self) -> read Stock { @swarm.fleet.stock }

pub fn World.word_at(self, spot: Spot) -> Word { @tracks[spot.track].strand.words[spot.word] }

pub fn World.position(self, spot: Spot) -> Vec2 { @tracks[spot.track].rope.knots[spot.word] }

// The nearest word, if it's within a reader's height of this point.
pub fn World.word_near(self, at: Vec2) -> Spot? {
  var nearest: Spot? = none, least: F32 = 1.9
  for index, track in @tracks {
    for word, knot in track.rope.knots {
      if (knot - at).length() < least {
        (nearest, least) = (Spot { track: index, word }, (knot - at).length())
      }
    }
  }

  nearest
}

// If a strand is held by its end, the track with the nearest start that it could be joined to, of
// those within `reach` of the pointer.
pub fn World.start_near(self, held: Grip, reach: F32) -> Size? {
  ours = @tracks[held.spot.track].strand
  if ours.is_loop or held.spot.word < ours.words.size - 2 { return none }

  var nearest: Size? = none, least = reach
  for index, other in @tracks {
    if index == held.spot.track and ours.words.size < shortest_loop { continue }
    distance = (other.rope.knots[0] - held.goal).length()
    if distance < least and not other.strand.is_loop { (nearest, least) = (index, distance) }
  }

  nearest
}

// How far it is from one strand's end to another's start.
pub fn World.span(self, front: Size, back: Size) -> F32 {
  (@tracks[back].rope.knots[0] - @tracks[front].rope.end()).length()
}

// The track that a reader is on, and its place in the queue there. It has to be on one.
pub fn World.seat_of(self, id: Size) -> (Size, Size) {
  for index, track in @tracks {
    if track.strand.readers.find_where(reader => reader.id == id) is some(place) {
      return (index, place)
    }
  }

  panic("the reader isn't on a strand")
}

// In seconds.
pub fn World.time(self) -> F32 { F32(@ticks) * tick }

// ## Moving

pub fn World.step(edit self) {
  claim if old @fits_the_cell() { @fits_the_cell() }
  claim @swarm.fleet.stock == old @swarm.fleet.stock

  // Only a student changes a message, and the traffic never does.
  claim have_same_messages(old @tracks, @tracks)

  @ticks += 1
  @move_ropes()
  traffic.step(edit self)
  ribosome.keep_apart(edit @ribosomes)
  @grow_tails()
  @drift_curls()
  for edit speck in @crumbs { speck.step() }
  @crumbs.retain(speck => speck.left > 0)
}

spec fn have_same_messages(before: [Track], after: [Track]) -> Bool {
  after.size == before.size and every index, was in before {
    after[index].strand.words == was.strand.words
      and after[index].strand.is_loop == was.strand.is_loop
  }
}

pub fn World.run(edit self, seconds: Int) {
  claim if old @fits_the_cell() { @fits_the_cell() }
  claim @swarm.fleet.stock == old @swarm.fleet.stock and have_same_messages(old @tracks, @tracks)

  for _ in 0..seconds * cell.ticks_a_second { @step() }
}

fn World.move_ropes(edit self) {
  @drag()
  time = @time()
  for later in 0..@tracks.size {
    @tracks[later].rope.step(@cell, time)
    for earlier in 0..later {
      @tracks[..later][earlier].rope.avoid(edit @tracks[later].rope)
      @tracks[..later][earlier].rope.make_way(edit @tracks[later].rope, @cell)
    }
  }
}

// The pull eases off as readers get squeezed, or as a ring is squashed where it has none, so that a
// drag can't crush a strand. It stops when the end has all but reached a start that the pointer is
// near, or it would push that away.
fn World.drag(edit self) {
  held = @grip else return
  near = clearance + 1
  if @start_near(held, near) is some(back) and @span(held.spot.track, back) < near { return }

  tightest = @ribosomes.map(body => body.radius).min() else ribosome.full_radius
  roundness = 1 - smoothstep(0.5, 1.5, @tracks[held.spot.track].rope.dent())
  effort = max(min(smoothstep(1.3, 1.5, tightest), roundness), 0.1)
  @tracks[held.spot.track].rope.pull(held.spot.word, held.goal, @cell, effort)
}

fn World.grow_tails(edit self) {
  time = @time()
  for track in @tracks {
    for reader in track.strand.readers {
      edit body = @ribosomes[reader.id]
      spout = body.spout()
      _ = body.tail.match_chain(reader.chain, spout)
      body.tail.stream(spout, body.up, @cell, time + F32(reader.id))
    }
  }
}

fn World.drift_curls(edit self) {
  centers = @curls.map(other => other.center)
  for index in 0..@curls.size {
    edit drifter = @curls[index]
    for other, center in centers {
      if other != index { drifter.keep_away(center, 4) }
    }

    for track in @tracks {
      for knot in track.rope.knots { drifter.keep_away(knot, 3) }
    }

    for depot in @swarm.stations { drifter.keep_away(depot.at, 5) }
    drifter.step(@cell)
  }

  @curls.retain(drifter => drifter.age < curl.lifetime)
}

// Brings the bodies into line with the strands, after a cut or a join. A reader that has lost its
// seat lets go, and the beads that its chain has lost crumble.
pub fn World.settle(edit self) {
  @grip = none
  seated = @tracks.flat_map(track => track.strand.readers)
  for id in 0..@ribosomes.size {
    edit body = @ribosomes[id]
    reader: read Reader? = seated.first_where(other => other.id == id)
    if reader is none and body.job is not :idle(_) { body.let_go(@cell) }

    lost = body.tail.match_chain(reader?.chain else [], body.at)
    for link in lost { @crumbs.push(Crumb(link, edit @rng)) }
  }

  // The world may be paused, so this can't wait for the next step.
  for track in @tracks {
    for reader in track.strand.readers { @ribosomes[reader.id].sit(track.rope, reader.at) }
  }

  ribosome.keep_apart(edit @ribosomes)
}
