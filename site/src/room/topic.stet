// What a round's questions are drawn from: a whole lesson, or just the chords of one song.
import ./lessons { Drill, Lesson }
import ../shared/clues { chord_of, has_no_repeats }
import ../shared/puzzle { Puzzle }
import ../shared/scale { Note }

// A song's chords are as its clues have them: one for each row, with its notes from low to high.
pub type Topic = lesson(Lesson) | song(chords: List<List<Note>>)

pub fn Topic.label(self) -> Text {
  match self {
    :lesson(lesson) => lesson.label
    :song(_) => "This song's chords"
  }
}

pub fn Topic.has(self, drill: Drill) -> Bool {
  claim if self is :lesson(lesson) { result == (drill.lesson == lesson) }

  match self {
    :lesson(lesson) => drill.lesson == lesson
    :song(chords) => chords.has(lessons.notes_in(drill.answer))
  }
}

// Each is listed once, in its lesson's order.
pub fn Topic.drills(self) -> List<Drill> {
  claim every drill: Drill { result.has(drill) == @has(drill) }
  claim every i in 1..result.size { Int(result[i - 1]) < Int(result[i]) }

  Drill.all.filter(drill => @has(drill))
}

spec fn is_chord_of(drill: Drill, row: [Note]) -> Bool {
  every note: Note { drill.answer.has(:note(note)) == row.has(note) }
}

// A song's topic has the chord of each row of its answer, and no other sound.
pub proof fn has_just_the_songs_chords(puzzle: Puzzle) {
  require 2 <= puzzle.clues.columns() <= 4

  spec song = Topic.song(puzzle.clues.chords)
  claim every drill: Drill {
    song.has(drill) == any row in puzzle.answer { is_chord_of(drill, row) }
  }

  claim every row in puzzle.answer {
    any drill: Drill { song.has(drill) and is_chord_of(drill, row) }
  }

  // They're all from one lesson, so the number of notes to pick gives none of them away.
  claim every drill: Drill {
    if song.has(drill) { drill.lesson.picks_needed == puzzle.clues.columns() }
  }

  prove every row in puzzle.answer { has_its_drill(row) } by { find_drill(row) }
}

spec fn has_its_drill(row: [Note]) -> Bool {
  (any drill: Drill { is_chord_of(drill, row) }) and every drill: Drill {
    is_chord_of(drill, row) == (lessons.notes_in(drill.answer) == chord_of(row))
      and (not is_chord_of(drill, row) or drill.lesson.picks_needed == row.size)
  }
}

proof fn find_drill(row: [Note]) {
  require has_no_repeats(row) and 2 <= row.size <= 4
  claim has_its_drill(row)

  proof keeps_its_size(row)
  prove every drill: Drill {
    is_chord_of(drill, row) == (lessons.notes_in(drill.answer) == chord_of(row))
  } by {
    same_notes(drill, row)
  }
}

proof fn keeps_its_size(row: [Note]) {
  require has_no_repeats(row) and 2 <= row.size <= 4
  claim chord_of(row).size == row.size
}

proof fn same_notes(drill: Drill, row: [Note]) {
  claim is_chord_of(drill, row) == (lessons.notes_in(drill.answer) == chord_of(row))
}
