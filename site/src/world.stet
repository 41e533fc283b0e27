// All that's in the cell, and the step that moves it on. Nothing here needs a GPU or a page.
import random { Rng }
import ./lessons { Lesson }
import ./motion/cell { Cell, tick }
import ./motion/swarm { Swarm }
import ./track { Track }

pub data World { cell: Cell, tracks: List<Track>, swarm: Swarm, rng: Rng, ticks: Int = 0 }

pub fn World.new(lesson: Lesson, home: Cell = Cell {}) -> World {
  var rng = random.new(1)
  World { cell: home, tracks: lesson.tracks(home), swarm: Swarm(home, edit rng), rng }
}

// In seconds.
pub fn World.time(self) -> F32 { F32(@ticks) * tick }

pub fn World.step(edit self) {
  @ticks += 1
  @move_ropes()
  @swarm.step(@cell, edit @rng)
}

fn World.move_ropes(edit self) {
  time = @time()
  for later in 0..@tracks.size {
    @tracks[later].rope.step(@cell, time)
    for earlier in 0..later {
      @tracks[..later][earlier].rope.avoid(edit @tracks[later].rope)
    }
  }
}
