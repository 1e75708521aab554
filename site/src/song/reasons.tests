// A hint's reasons, against a plain model of what a player can know. The model works from a song's
// sheet, and shares no code with the page's own reasoning or wording.
import random
import ./board { Board }
import ./hints { Hint, hint_for }
import ../shared/clues { Spot }
import ../shared/scale { Note }
import ../shared/songbook { Song, compose, song_count }
import ../testing/sheets { Sheet, sheet_for }

// For each row and column, the notes that a player hasn't yet ruled out.
type Known = List<List<List<Note>>>

fn listed(notes: [Note], joiner: Str) -> Text {
  var words = ""
  for i, note in notes {
    if i > 0 {
      words += if i == notes.size - 1 { " {joiner} " } else { ", " }
    }

    words += note.name
  }

  words
}

fn comparison(note: Note, other: Note) -> Str {
  if note.cents > other.cents {
    "higher than"
  } else if note.cents < other.cents {
    "lower than"
  } else {
    "the same as"
  }
}

// Every true reason that a player who knows this much could give for ruling a note out.
fn reasons_against(sheet: Sheet, known: Known, spot: Spot, note: Note) -> List<Text> {
  Spot { row, column } = spot
  var reasons = List<Text>(), neighbors = copy known[row]
  neighbors.remove(column)
  if neighbors.has([note]) { reasons.push("which the row sings elsewhere") }
  for other in sheet.chord(row) {
    if other != note and not neighbors.any(notes => notes.has(other)) {
      reasons.push("since no other icicle in the row can be {other.name}")
    }
  }

  for (side, next_row) in [("above", row - 1), ("below", row + 1)] {
    if not 0 <= next_row < sheet.rows() { continue }
    truth = comparison(sheet.note(row, column), sheet.note(next_row, column))
    notes = known[next_row][column]
    if notes.all(other => comparison(note, other) != truth) {
      reasons.push("since it's {truth} the icicle {side}, which is {listed(notes, "or")}")
    }
  }

  reasons
}

// What a player knows at first, and after each time of going over the whole grid.
fn stages(sheet: Sheet, board: Board) -> List<Known> {
  var known: Known = List.filled_by(sheet.rows(), row => {
    List.filled_by(sheet.columns(), column => {
      if board.note_at(Spot { row, column }) is some(note) { [note] } else { sheet.chord(row) }
    })
  })

  var found = List<Known>()
  while not found.has(known) {
    before = copy known
    for spot in board.clues().spots() {
      edit notes = known[spot.row][spot.column]
      notes.retain(note => reasons_against(sheet, before, spot, note).is_empty())
      expect notes.has(sheet.note(spot.row, spot.column))
    }

    found.push(before)
  }

  found
}

// Reads each sentence of the hint for a board that's right so far.
fn checked_hint(sheet: Sheet, board: Board) -> Hint {
  hint = hint_for(board) else panic("there's no hint for an unfinished grid")
  Spot { row, column } = hint.spot
  right = sheet.note(row, column)
  sentences = hint.explanation.split_text(". ").list()
  expect sentences[0] == "Row {row + 1}'s chord is {listed(sheet.chord(row), "and")}"
  expect sentences[sentences.size - 1] == "So row {row + 1}, column {column + 1} is {right.name}."

  all_stages = stages(sheet, board)
  var left = sheet.chord(row)
  for sentence in sentences[1..sentences.size - 1] {
    subject = sentence.cut_text(", since").0.cut_text(", which").0
    notes = subject.replace(",", "").words().list().filter_map(Note.from_name)
    expect subject == "This isn't {listed(notes, "or")}" and not notes.is_empty()
    for note in notes {
      // Once the note has been ruled out, a reason could rest on that very fact.
      fair = all_stages
        .filter(known => known[row][column].has(note))
        .flat_map(known => reasons_against(sheet, known, hint.spot, note))
      expect fair.map(reason => "{subject}, {reason}").has(sentence) and left.has(note)
      left.retain(other => other != note)
    }
  }

  expect left == [right]
  hint
}

test "in every song, each reason is true, from the first hint to the last" {
  set_time_limit(120s)
  song: Song = each(1..=song_count)
  sheet = sheet_for(song)
  var board = Board { puzzle: compose(song) }
  while not board.is_full() {
    spot = checked_hint(sheet, board).spot
    board.tune(spot, sheet.note(spot.row, spot.column))
  }
}

test "in every song, each reason is true in whatever order the icicles are tuned" {
  set_time_limit(120s)
  song: Song = each(1..=song_count)
  (sheet, puzzle) = (sheet_for(song), compose(song))
  var rng = random.new(song)
  for _ in 0..8 {
    var board = Board { puzzle }, order = puzzle.clues.spots()
    rng.shuffle(edit order)
    for spot in order.filter(spot => not puzzle.clues.starting_notes.has(spot)) {
      _ = checked_hint(sheet, board)
      board.tune(spot, sheet.note(spot.row, spot.column))
    }
  }
}
