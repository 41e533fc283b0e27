// The set-ups that a class can start from.
import shading { sin, vec2 }
import ./motion/cell { Cell }
import ./motion/rope { Rope }
import ./rules/code
import ./rules/strand { Strand }
import ./track { Track }

pub table Lesson | title: Str {
  rare_word      | "One rare word"
}

// The two strands spell the same chain, and differ in just one word.
fn Lesson.messages(self) -> List<Str> {
  [
    "GGC CUG AGC AUC CGU GGC AUC CUG AGC CGU CUG GGC AUC AGC CCG CGU CUG AUC GGC CCG AGC AGG CUG CCG GGC AUC AGC CCG CGU CUG",
    "GGC CUG AGC AUC CGU GGC AUC CUG AGC CGU CUG GGC AUC AGC CCG CGU CUG AUC GGC CCG AGC CGU CUG CCG GGC AUC AGC CCG CGU CUG",
  ]
}

// The strands are laid out side by side, along the cell.
pub fn Lesson.tracks(self, home: Cell) -> List<Track> {
  messages = @messages()
  List.filled_by(messages.size, row => {
    words = code.parse(messages[row]) else panic("a lesson's message is misspelled")
    y = (F32(row) + 0.5) * 20 / F32(messages.size) - 8.5
    Track {
      name: "{Char(u8(65 + row))}",
      strand: Strand(words),
      rope: wavy_rope(home, words.size, y),
    }
  })
}

fn wavy_rope(home: Cell, length: Size, y: F32) -> Rope {
  Rope(List.filled_by(length, k => {
    x = (F32(k) - F32(length - 1) / 2) * 0.98
    home.place(vec2(x, y + sin(x * 0.24 + y * 0.12) * 1.1))
  }))
}
