import random
import ../shared/songbook { Song, compose, song_count }
import ../testing/sheets { sheet_for }

test "following the hints finishes every song, with no wrong note on the way" {
  var board = Board { puzzle: compose(each(1..=song_count)) }
  while not board.is_full() {
    hint = hint_for(board) else panic("there's no hint for an unfinished grid")
    right = board.puzzle.answer[hint.spot.row][hint.spot.column]
    expect board.note_at(hint.spot) is none
    expect hint.explanation.ends_with("So {hint.spot.words()} is {right.name}.")
    board.tune(hint.spot, right)
  }

  expect board.is_thawed() and hint_for(board) is none
}

// The claims say that a hint is true, but not that the search for one ever succeeds.
test "there's a hint whichever icicles a player has tuned first" (song: Song, seed: u16) {
  var rng = random.new(seed), board = Board { puzzle: compose(song) }
  sheet = sheet_for(song)
  share = rng.float()
  for spot in board.clues().spots() {
    if rng.chance(share) { board.tune(spot, sheet.note(spot.row, spot.column)) }
  }

  if board.is_full() { return }
  hint = hint_for(board) else panic("there's no hint for an unfinished grid")
  Spot { row, column } = hint.spot
  expect hint.nudge == "You can work out the icicle in row {row + 1}, column {column + 1}."
  expect hint.explanation.starts_with("Row {row + 1}'s chord is {names(sheet.chord(row))}.")

  // Just the chord's other notes are ruled out, each by a sentence such as "This isn't do or re,
  // since…".
  ruled_out = hint.explanation.split_text("This isn't ").list()[1..].flat_map(sentence => {
    subject = sentence.cut_text(", since").0.cut_text(", which").0
    subject.replace(",", "").words().list().filter_map(Note.from_name)
  })

  expect ruled_out.sorted_by(note => note.cents)
    == sheet.chord(row).filter(note => note != sheet.note(row, column))
}

// The answer to the first song is mi la, mi re, sol la, and the last la is its starting note.
test "a hint explains itself by the clues" {
  var board = Board { puzzle: compose(1) }
  expect hint_for(board)?.explanation == some(
    "Row 1's chord is mi and la. This isn't la, since it's the same as the icicle below, which is re or mi. So row 1, column 1 is mi."
  )
  board.tune(Spot { row: 0, column: 0 }, :mi)
  expect hint_for(board)?.explanation == some(
    "Row 1's chord is mi and la. This isn't mi, which the row sings elsewhere. So row 1, column 2 is la."
  )
  board.tune(Spot { row: 0, column: 1 }, :la)
  expect hint_for(board)?.explanation == some(
    "Row 2's chord is re and mi. This isn't re, since it's the same as the icicle above, which is mi. So row 2, column 1 is mi."
  )
}

test "a wrong note is pointed out before anything else" {
  var board = Board { puzzle: compose(1) }
  board.tune(Spot { row: 2, column: 0 }, :do)
  expect hint_for(board)?.explanation == some("The icicle in row 3, column 1 should sing sol.")
}

test "a step is worded from the side of the icicle that's being explained" {
  clues = Clues.of([[:do, :la], [:mi, :re]])
  options = deduce.first_options(clues)
  expect reason_for(:below, clues, options, Spot { row: 0, column: 0 })
    == "since it's lower than the icicle below, which is re or mi"
  expect reason_for(:above, clues, options, Spot { row: 1, column: 0 })
    == "since it's higher than the icicle above, which is do or la"
  expect reason_for(:below, clues, options, Spot { row: 0, column: 1 })
    == "since it's higher than the icicle below, which is re or mi"
  expect reason_for(:above, clues, options, Spot { row: 1, column: 1 })
    == "since it's lower than the icicle above, which is do or la"
}
