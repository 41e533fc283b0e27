// The set-ups that a class can start from.
import shading { sin, vec2 }
import ./motion/cell { Cell }
import ./motion/rope { Rope }
import ./rules/code
import ./rules/strand { Strand }
import ./track { Track }

pub table Lesson | title: Str      | readers: Size {
  rare_word      | "One rare word" | 19
}

// A strand as a lesson starts it. `queue` has the positions of its readers, from the front.
data Lane { name: Text, message: Text, queue: List<Size> }

// The two strands spell the same chain, and differ in just one word.
fn twins() -> List<Lane> {
  start = "GGC CUG AGC AUC CGU GGC AUC CUG AGC CGU CUG GGC AUC AGC CCG CGU CUG AUC GGC CCG AGC"
  end = "CUG CCG GGC AUC AGC CCG CGU CUG"
  [
    Lane { name: "A", message: "{start} AGG {end}", queue: [21, 18, 15, 12, 9, 3] },
    Lane { name: "B", message: "{start} CGU {end}", queue: [29, 23, 16, 10, 4] },
  ]
}

// The strands are laid out side by side, along the cell.
pub fn Lesson.tracks(self, home: Cell) -> List<Track> {
  lanes = twins()
  List.filled_by(lanes.size, row => {
    busy = lanes[row].strand(first_id: lanes[..row].sum(lane => lane.queue.size))
    y = (F32(row) + 0.5) * 20 / F32(lanes.size) - 8.5
    Track { name: lanes[row].name, rope: wavy_rope(home, busy.words.size, y), strand: busy }
  })
}

// Each reader is fed as far as its place, so that the first picture already has traffic in it.
fn Lane.strand(self, first_id: Size) -> Strand {
  var busy = Strand(code.parse(@message) else panic("a lesson's message is misspelled"))
  for place, at in @queue {
    busy.board(first_id + place)
    for _ in 0..at {
      if place >= busy.readers.size or not busy.has_room(place) {
        panic("a lesson's queue is too tight")
      }

      _ = busy.advance(place, busy.word_under(place).bead)
    }
  }

  busy
}

fn wavy_rope(home: Cell, length: Size, y: F32) -> Rope {
  Rope(List.filled_by(length, k => {
    x = (F32(k) - F32(length - 1) / 2) * 0.98
    home.place(vec2(x, y + sin(x * 0.24 + y * 0.12) * 1.1))
  }))
}
