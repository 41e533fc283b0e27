// What a cell was started from: a built-in lesson, or one that a teacher wrote.
import ./lessons { Lesson }
import ./motion/cell { Cell }
import ./plan { Plan }
import ./rules/code { Word }
import ./track { Track }
import ./world { World }

pub type Setup = built_in(Lesson) | written(Plan)

pub fn Setup.title(self) -> Text {
  match self {
    :built_in(lesson) => lesson.title
    :written(own) => own.title
  }
}

pub fn Setup.hint(self) -> Text {
  match self {
    :built_in(lesson) => lessons.hint(lesson)
    :written(own) => own.hint
  }
}

pub fn Setup.begin(self, home: Cell) -> World {
  match self {
    :built_in(lesson) => World(lesson, home)
    :written(own) => World.planned(own, home)
  }
}

// Whether these tracks' words or loops differ from the lesson's, as after a swap, a mutation, a cut
// or a join. Edits that leave the strands as they were given don't count, and nor does a drag.
pub fn Setup.was_edited(self, tracks: [Track]) -> Bool {
  given = match self {
    :built_in(lesson) => spelled(lesson.tracks(Cell {}))
    :written(own) => own.messages.map(message => (message.words, message.is_loop))
  }

  spelled(tracks) != given
}

fn spelled(tracks: [Track]) -> List<(List<Word>, Bool)> {
  tracks.map(track => (track.strand.words, track.strand.is_loop))
}
