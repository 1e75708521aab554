// What a round's questions are drawn from: a whole lesson, or just the chords of one song.
import ./lessons { Drill, Lesson }
import ./scale { Note }

// A song's chords are as its clues have them: one for each row, with its notes from low to high.
pub type Topic = lesson(Lesson) | song(chords: List<List<Note>>)

pub fn Topic.label(self) -> Text {
  match self {
    :lesson(lesson) => lesson.label
    :song(_) => "This song's chords"
  }
}

pub fn Topic.has(self, drill: Drill) -> Bool {
  claim if self is :lesson(lesson) { result == (drill.lesson == lesson) }

  match self {
    :lesson(lesson) => drill.lesson == lesson
    :song(chords) => chords.has(lessons.notes_in(drill.answer))
  }
}

// Each is listed once, in its lesson's order.
pub fn Topic.drills(self) -> List<Drill> {
  claim every drill: Drill { result.has(drill) == @has(drill) }

  Drill.all.filter(drill => @has(drill))
}
