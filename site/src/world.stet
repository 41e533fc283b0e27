// All that's in the cell, and the step that moves it on. Nothing here needs a GPU or a page.
import random { Rng }
import ./lessons { Lesson }
import ./motion/cell { Cell, tick }
import ./motion/curl { Curl }
import ./motion/ribosome { Ribosome }
import ./motion/swarm { Swarm }
import ./track { Track }
import ./traffic

// A reader's id is the position of its body in `ribosomes`.
pub data World {
  cell: Cell,
  tracks: List<Track>,
  ribosomes: List<Ribosome>,
  swarm: Swarm,
  rng: Rng,
  curls: List<Curl> = [],
  ticks: Int = 0,
}

// A new world has already run for a few seconds, so that everything in it is under way.
pub fn World.new(lesson: Lesson, home: Cell = Cell {}) -> World {
  var rng = random.new(1)
  tracks = lesson.tracks(home)
  var ribosomes = List.filled_by(lesson.readers, _ => Ribosome(home.random_point(edit rng, 3)))
  for track in tracks {
    for reader in track.strand.readers { ribosomes[reader.id].job = :reading(F32(reader.at)) }
  }

  var world = World { cell: home, tracks, ribosomes, swarm: Swarm(home, edit rng), rng }
  world.run(6)
  world
}

// The track that a reader is on, and its place in the queue there. It has to be on one.
pub fn World.seat_of(self, id: Size) -> (Size, Size) {
  for index, track in @tracks {
    if track.strand.readers.find_where(reader => reader.id == id) is some(place) {
      return (index, place)
    }
  }

  panic("the reader isn't on a strand")
}

// In seconds.
pub fn World.time(self) -> F32 { F32(@ticks) * tick }

pub fn World.step(edit self) {
  @ticks += 1
  @move_ropes()
  traffic.step(edit self)
  @grow_tails()
  @drift_curls()
}

pub fn World.run(edit self, seconds: Int) {
  for _ in 0..seconds * cell.ticks_a_second { @step() }
}

fn World.move_ropes(edit self) {
  time = @time()
  for later in 0..@tracks.size {
    @tracks[later].rope.step(@cell, time)
    for earlier in 0..later {
      @tracks[..later][earlier].rope.avoid(edit @tracks[later].rope)
    }
  }
}

fn World.grow_tails(edit self) {
  time = @time()
  for track in @tracks {
    for reader in track.strand.readers {
      edit body = @ribosomes[reader.id]
      spout = body.spout()
      _ = body.tail.match_chain(reader.chain, spout)
      body.tail.stream(spout, body.up, @cell, time + F32(reader.id))
    }
  }
}

fn World.drift_curls(edit self) {
  centers = @curls.map(other => other.center)
  for index in 0..@curls.size {
    edit drifter = @curls[index]
    for other, center in centers {
      if other != index { drifter.keep_away(center, 4) }
    }

    for track in @tracks {
      for knot in track.rope.knots { drifter.keep_away(knot, 3) }
    }

    drifter.step(@cell)
  }

  @curls.retain(drifter => drifter.age < curl.lifetime)
}
