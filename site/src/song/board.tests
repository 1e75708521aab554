import random
import ../shared/songbook { compose }

// The answer to the first song is mi la, mi re, sol la, and the last la is its starting note.
fn first_song(rows: List<List<Note?>>) -> Board {
  var board = Board { puzzle: compose(1) }
  for row, notes in rows {
    for column, note in notes { board.tune(Spot { row, column }, note) }
  }

  board
}

test "a starting note can't be changed or silenced" {
  board = first_song([[], [], [:do, each(some(Note.re), none)]])
  expect board.row_notes(2) == [:do, :la]
  expect board.column_notes(1) == [none, none, :la]
  expect not board.is_full()
}

test "saved work can't cover a starting note" {
  var board = first_song([])
  board.work.tuned[Spot { row: 2, column: 1 }] = :do
  expect board.note_at(Spot { row: 2, column: 1 }) == some(:la)
}

test "the grid thaws when the last note is right, and not before" {
  expect not first_song([[:mi, :la], [:mi, :re], [none]]).is_thawed()
  expect not first_song([[:mi, :la], [:mi, :re], [:do]]).is_thawed()
  expect first_song([[:mi, :la], [:mi, :re], [:sol]]).is_thawed()
}

test "the right notes in the wrong order match the chord but not the whistles" {
  board = first_song([[:la, :mi], [:mi, :re], [:sol]])
  expect board.matches_chord(0)
  expect not board.matches_whistle(0) and board.matches_whistle(1)
}

test "a note that's sung twice in a row is doubled, but not twice in a column" {
  board = first_song([[:mi, :mi], [:mi, none]])
  expect board.clues().spots().filter(spot => board.is_doubled(spot))
    == [Spot { row: 0, column: 0 }, Spot { row: 0, column: 1 }]
  expect not board.matches_chord(0)
}

test "a full grid either thaws or has a clue that it doesn't match" (seed: u16) {
  var rng = random.new(seed)
  var board = Board { puzzle: compose(rng.between(1, 20)) }
  for row, notes in copy board.puzzle.answer {
    var sung = copy notes
    if rng.chance(0.2) { rng.shuffle(edit sung) }
    if rng.chance(0.1) { sung[0] = Note.all[rng.below(5)] }
    for column, note in sung { board.tune(Spot { row, column }, note) }
  }

  expect board.is_thawed() == (board.unmatched_count() == 0)
}
