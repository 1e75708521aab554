// What each clue sounds like. A score is plain data, so claims can say what it gives away.
import ./clues { Clues, Spot }
import ./puzzle { Puzzle }
import ./scale { Note, Step, step_between }

// Pitches are in cents above do.
pub type Sound = chime(cents: Int) | slide(from: Int, to: Int)

// Whoever is shown making a sound. A bird whistles the step that leads down to a spot, and the
// teacher asks the practice room's questions.
pub type Singer = icicle(Spot) | bar(Note) | bell(row: Size) | bird(Spot) | teacher

// All of a beat's sounds start at the same instant.
pub data Beat { sounds: List<Sound>, singers: List<Singer>, length: Duration }

pub type Score = List<Beat>

pub const octave = 1200

// Every slide starts here, in the gap between mi and sol, an octave above the icicles.
const whistle_start = octave + 550
const whistle_reach = 450

pub fn chime_of(note: Note) -> Sound { :chime(note.cents) }

pub fn solo(note: Note, singer: Singer) -> Beat {
  Beat { sounds: [chime_of(note)], singers: [singer], length: 600ms }
}

pub fn chord(notes: [Note], singer: Singer) -> Beat {
  Beat { sounds: notes.map(chime_of), singers: [singer], length: 1400ms }
}

pub fn chord_score(clues: Clues, row: Size) -> Score {
  require row < clues.rows()
  claim result.size == 1 and result[0].sounds.size == clues.chords[row].size
  claim every i, note in clues.chords[row] { result[0].sounds[i] == :chime(note.cents) }
  claim result[0].singers == [:bell(row)]

  [chord(clues.chords[row], :bell(row))]
}

// At least a semitone from every note of the scale, in any octave.
spec fn is_off_the_scale(cents: Int) -> Bool {
  every note: Note {
    100 <= (cents - note.cents).floor_mod(octave) <= octave - 100
  }
}

// Each step slides from the same pitch by the same amount, so it doesn't even tell how far the
// melody moves.
fn slide_for(step: Step) -> Sound {
  claim result is :slide(from, to)
    and (to > from) == (step == :higher)
    and (to < from) == (step == :lower)
    and is_off_the_scale(from)
    and is_off_the_scale(to)

  match step {
    :higher => :slide(whistle_start, whistle_start + whistle_reach)
    :lower => :slide(whistle_start, whistle_start - whistle_reach)
    :same => :slide(whistle_start, whistle_start)
  }
}

pub fn whistle(step: Step, singer: Singer) -> Beat {
  Beat { sounds: [slide_for(step)], singers: [singer], length: 850ms }
}

pub fn whistle_score(clues: Clues, column: Size) -> Score {
  require column < clues.columns()
  claim result.size == clues.contours[column].size
  claim every i, beat in result { beat.sounds == [slide_for(clues.contours[column][i])] }
  claim every i, beat in result { beat.singers == [:bird(Spot { row: i + 1, column })] }

  steps = clues.contours[column]
  List.filled_by(steps.size, i => whistle(steps[i], :bird(Spot { row: i + 1, column })))
}

pub fn sample_whistle(step: Step) -> Score {
  [Beat { sounds: [slide_for(step)], singers: [], length: 850ms }]
}

// A bell never misleads. It chimes each note of its own row in the answer, once, and nothing else.
pub proof fn chord_is_true(puzzle: Puzzle, row: Size) {
  require row < puzzle.answer.size

  spec sounds = chord_score(puzzle.clues, row)[0].sounds
  claim every note in puzzle.answer[row] { sounds.has(:chime(note.cents)) }
  claim every sound in sounds {
    any note in puzzle.answer[row] { sound == :chime(note.cents) }
  }

  claim every i in 0..sounds.size {
    every j in 0..i { sounds[i] != sounds[j] }
  }
}

// Nor does a bird. Its slides rise and fall as its own column does in the answer, from the top
// down.
pub proof fn whistle_is_true(puzzle: Puzzle, column: Size) {
  require column < puzzle.clues.columns()

  spec beats = whistle_score(puzzle.clues, column)
  claim beats.size == puzzle.answer.size - 1
  claim every row in 0..beats.size {
    rise = puzzle.answer[row + 1][column].cents - puzzle.answer[row][column].cents
    beats[row].sounds is [:slide(from, to)]
      and (to > from) == (rise > 0)
      and (to < from) == (rise < 0)
  }
}

// Two rows that have the same notes, in whatever order, sound and look the same.
pub proof fn chord_conceals_order(a: Puzzle, b: Puzzle, row: Size) {
  require row < a.answer.size and row < b.answer.size
  require every note: Note { a.answer[row].has(note) == b.answer[row].has(note) }
  claim chord_score(a.clues, row) == chord_score(b.clues, row)

  prove a.clues.chords[row] == b.clues.chords[row]
}

spec fn step_down_to(puzzle: Puzzle, row: Int, column: Int) -> Step {
  step_between(puzzle.answer[row - 1][column], puzzle.answer[row][column])
}

// Two columns that rise and fall alike sound and look the same, whatever their pitches.
pub proof fn whistle_conceals_pitches(a: Puzzle, b: Puzzle, column: Size) {
  require a.answer.size == b.answer.size
  require column < a.clues.columns() and column < b.clues.columns()
  require every row in 1..a.answer.size {
    step_down_to(a, row, column) == step_down_to(b, row, column)
  }

  claim whistle_score(a.clues, column) == whistle_score(b.clues, column)
}
