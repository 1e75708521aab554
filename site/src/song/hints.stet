// Finds the next thing that a player could work out, and puts the reasoning into words.
import ./board { Board }
import ../shared/clues { Clues, Spot, has_shape, obeys }
import ../shared/deduce { Objection, Options }
import ../shared/scale { Note, Step, names }

// `nudge` says where to look, and `explanation` gives the note away. On a phone, layouts.css leaves
// room for the longest of these, so look there before you make one longer.
pub data Hint { spot: Spot, nudge: Text, explanation: Text }

// A true hint is about an icicle that isn't right yet. Each part says which, since the player may
// choose another while it's showing, and the explanation ends by naming that icicle's note.
spec fn is_true(hint: Hint, board: Board) -> Bool {
  board.clues().contains(hint.spot) and {
    right = board.puzzle.answer[hint.spot.row][hint.spot.column]
    board.note_at(hint.spot) != some(right)
      and hint.nudge.contains(hint.spot.words())
      and hint.explanation.contains(hint.spot.words())
      and hint.explanation.ends_with(" {right.name}.")
  }
}

// Returns none if the grid is already right.
pub fn hint_for(board: Board) -> Hint? {
  claim if result is some(hint) {
    is_true(hint, board)
  } else {
    is_right_so_far(board) and board.is_full()
  }

  spots = board.clues().spots()
  if spots.first_where(spot => is_mistuned(board, spot)) is some(spot) {
    return correction(board, spot)
  }

  next_deduction(board)
}

spec fn is_right_so_far(board: Board) -> Bool {
  every spot: Spot {
    if board.clues().contains(spot) {
      board.note_at(spot) is none
        or board.note_at(spot) == some(board.puzzle.answer[spot.row][spot.column])
    }
  }
}

fn is_mistuned(board: Board, spot: Spot) -> Bool {
  board.note_at(spot) is some(note) and note != board.puzzle.answer[spot.row][spot.column]
}

fn correction(board: Board, spot: Spot) -> Hint {
  right = board.puzzle.answer[spot.row][spot.column]
  Hint {
    spot,
    nudge: "The icicle in {spot.words()} is out of tune. Listen to its bell and its bird again.",
    explanation: "The icicle in {spot.words()} should sing {right.name}.",
  }
}

// Of the silent icicles, this picks one that takes the fewest rounds of reasoning.
fn next_deduction(board: Board) -> Hint? {
  proved require is_right_so_far(board)
  claim if result is some(hint) { is_true(hint, board) } else { board.is_full() }

  clues = with_tuned_notes(board)
  silent = clues.spots().filter(spot => not clues.starting_notes.has(spot))
  if silent.is_empty() { return none }

  var options = deduce.first_options(clues)
  var rounds = List<Options>()
  loop {
    invariant deduce.allows(options, board.puzzle.answer, clues)

    rounds.push(options)
    next = deduce.narrowed(clues, options)
    if silent.first_where(spot => next[spot.row][spot.column].size == 1) is some(spot) {
      return Hint {
        spot,
        nudge: "You can work out the icicle in {spot.words()}.",
        explanation: explain(clues, rounds, spot, next[spot.row][spot.column][0]),
      }
    }

    if next == options { panic("a puzzle can always be finished without guessing") }
    options = next
  }
}

// The player's notes are all right by now, so they count as starting notes.
fn with_tuned_notes(board: Board) -> Clues {
  proved require is_right_so_far(board)
  claim obeys(board.puzzle.answer, result)
  claim result.chords == board.clues().chords and result.contours == board.clues().contours
  claim every spot: Spot {
    if result.contains(spot) { result.starting_notes.get(spot) == board.note_at(spot) }
  }

  var clues = copy board.puzzle.clues
  spots = board.clues().spots()
  for at, spot in spots {
    invariant every other: Spot {
      clues.starting_notes.get(other)
        == if spots[..at].has(other) {
          board.note_at(other)
        } else {
          board.clues().starting_notes.get(other)
        }
    }

    if board.note_at(spot) is some(note) { clues.starting_notes[spot] = note }
  }

  clues
}

// Notes that are ruled out for the same reason share a sentence.
fn explain(clues: Clues, rounds: [Options], spot: Spot, answer: Note) -> Text {
  proved require clues.contains(spot)
  proved require every options in rounds { has_shape(options, clues.rows(), clues.columns()) }
  claim result.contains(spot.words()) and result.ends_with(" {answer.name}.")

  chord = clues.chords[spot.row]
  var ruled_out = Map<Text, List<Note>>()
  for note in chord {
    if note != answer {
      ruled_out.get_or_insert(first_reason(clues, rounds, spot, note), []).push(note)
    }
  }

  var words = "Row {spot.row + 1}'s chord is {names(chord)}."
  for reason, notes in ruled_out {
    words += " This isn't {names(notes, last_joiner: "or")}, {reason}."
  }

  "{words} So {spot.words()} is {answer.name}."
}

// A later round's reason could rest on this very note having been crossed out.
fn first_reason(clues: Clues, rounds: [Options], spot: Spot, note: Note) -> Text {
  proved require clues.contains(spot)
  proved require every options in rounds { has_shape(options, clues.rows(), clues.columns()) }

  for options in rounds {
    if deduce.objection(clues, options, spot, note) is some(objection) {
      return reason_for(objection, clues, options, spot)
    }
  }

  panic("a note was crossed out with no objection to it")
}

// How a step's second icicle compares with its first, and the other way round.
table comparisons(step: Step) -> (Str, Str) {
  :higher => ("higher than", "lower than")
  :lower  => ("lower than", "higher than")
  :same   => ("the same as", "the same as")
}

fn reason_for(objection: Objection, clues: Clues, options: Options, spot: Spot) -> Text {
  Spot { row, column } = spot
  steps = clues.contours[column]
  match objection {
    :taken => "which the row sings elsewhere"
    :needed_for(note) => "since no other icicle in the row can be {note.name}"
    :above => {
      above = names(options[row - 1][column], last_joiner: "or")
      "since it's {comparisons(steps[row - 1]).0} the icicle above, which is {above}"
    }
    :below => {
      below = names(options[row + 1][column], last_joiner: "or")
      "since it's {comparisons(steps[row]).1} the icicle below, which is {below}"
    }
  }
}
