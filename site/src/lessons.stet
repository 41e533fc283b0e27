// The set-ups that a class can start from.
import shading { sin, vec2 }
import ./motion/cell { Cell }
import ./motion/rope { Rope }
import ./rules/code
import ./rules/strand { Strand }
import ./track { Track }

// `readers` is how many the cell has, on the strands or off them.
pub table Lesson | title: Str      | readers: Size {
  rare_word      | "One rare word" | 19
  rivals         | "Rivals"        | 19
  roundabout     | "Roundabout"    | 9
  rush_hour      | "Rush hour"     | 20
}

pub table hint(lesson: Lesson) -> Str {
  :rare_word  => "A and B spell the same chain, but A has a word with just one carrier. Tap the star, and swap it."
  :rivals     => "B relies on the three UCC carriers. Swap A's stars for UCC, and the jam spreads. Then try AGC."
  :roundabout => "Nine readers aren't enough for three strands. Join one into a loop, and it keeps more than its share."
  :rush_hour  => "Three messages, and more than one bottleneck in each. How many chains a minute can you get?"
}

// A strand as a lesson starts it. `queue` has the positions of its readers, from the front.
data Lane { name: Text, message: Text, queue: List<Size> }

// The two strands spell the same chain, and differ in just one word.
fn twins() -> List<Lane> {
  start = "GGC CUG AGC AUC CGU GGC AUC CUG AGC CGU CUG GGC AUC AGC CCG CGU CUG AUC GGC CCG AGC"
  end = "CUG CCG GGC AUC AGC CCG CGU CUG"
  [
    Lane { name: "A", message: "{start} AGG {end}", queue: [21, 18, 15, 12, 9, 3] },
    Lane { name: "B", message: "{start} CGU {end}", queue: [29, 23, 16, 10, 4] },
  ]
}

// The strands share no word that's in short supply, until a student swaps one in.
fn rivals() -> List<Lane> {
  first = "AUC GGC CUG CGU AUC CUG GGC CGU CCG CUG AUC GGC CGU UCA CCG UCA CUG UCA GGC UCA CCG UCA CGU AUC CUG GGC CCG AUC"
  second = "CGU GGC AUC CGU CUG GGC AUC CUG CGU GGC CUG AUC GGC CGU CUG AUC GGC CUG CGU CCG AUC UCC CCG GGC CGU CCG CUG GGC"
  [
    Lane { name: "A", message: first, queue: [13, 10, 7, 4, 1] },
    Lane { name: "B", message: second, queue: [26, 20, 14, 8, 2] },
  ]
}

// Every word is plentiful, so only the readers are in short supply.
fn triplets() -> List<Lane> {
  message = "AGC CUG GGC AUC CGU AGC CUG GGC AUC CGU AGC CUG GGC AUC CGU AGC CUG GGC AUC CGU CCG"
  [
    Lane { name: "A", message, queue: [19, 11, 4] },
    Lane { name: "B", message, queue: [16, 9, 2] },
    Lane { name: "C", message, queue: [20, 13, 6] },
  ]
}

fn commuters() -> List<Lane> {
  first = "CUG CGU CUG CGG AUC CGU CUG AGC CCG CGG CUG AUC CGU GGC CUG CGG AUC CUA CGU CUG GGC CGU AGC CUG"
  second = "GGC AGC GGG AUC GGC AGC CUG GGG AGC AUC GGC UCC CGU GGC CCG AGC GGA AUC CCA GGC AGC CUA GGC CCG AGC AUC GGC AGC"
  third = "CCG AUC CCG AUU CUG CCG AUC GGC CCA AUU CCG CGU AUC CCC AGC AUU CCG AUC CUG AUA CCG AUC GGC CCG"
  [
    Lane { name: "A", message: first, queue: [23, 17, 14, 11, 5] },
    Lane { name: "B", message: second, queue: [26, 21, 16, 13, 10, 7] },
    Lane { name: "C", message: third, queue: [22, 13, 10, 7, 2] },
  ]
}

// The strands are laid out side by side, along the cell.
pub fn Lesson.tracks(self, home: Cell) -> List<Track> {
  lanes = match self {
    :rare_word => twins()
    :rivals => rivals()
    :roundabout => triplets()
    :rush_hour => commuters()
  }

  List.filled_by(lanes.size, row => {
    busy = lanes[row].strand(first_id: lanes[..row].sum(lane => lane.queue.size))
    y = (F32(row) + 0.5) * 20 / F32(lanes.size) - 8.5
    Track { name: lanes[row].name, rope: wavy_rope(home, busy.words.size, y), strand: busy }
  })
}

// Each reader is fed as far as its place, so that the first picture already has traffic in it.
fn Lane.strand(self, first_id: Size) -> Strand {
  var busy = Strand(code.parse(@message) else panic("a lesson's message is misspelled"))
  for place, at in @queue {
    busy.board(first_id + place)
    for _ in 0..at {
      if place >= busy.readers.size or not busy.has_room(place) {
        panic("a lesson's queue is too tight")
      }

      _ = busy.advance(place, busy.word_under(place).bead)
    }
  }

  busy
}

fn wavy_rope(home: Cell, length: Size, y: F32) -> Rope {
  Rope(List.filled_by(length, k => {
    x = (F32(k) - F32(length - 1) / 2) * 0.98
    home.place(vec2(x, y + sin(x * 0.24 + y * 0.12) * 1.1))
  }))
}
