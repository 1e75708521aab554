// A puzzle is a set of clues that exactly one grid obeys.
import ./clues { Clues, Grid, Spot, chord_of, is_singable, obeys }
import ./deduce { deduce }

pub spec fn is_only_answer(answer: Grid, clues: Clues) -> Bool {
  obeys(answer, clues) and every grid: Grid {
    if obeys(grid, clues) { grid == answer }
  }
}

pub type Puzzle { pub readonly clues: Clues, pub readonly answer: Grid }
  claim is_only_answer(@answer, @clues)
  claim @clues.chords == @answer.map(row => chord_of(row))

// Every icicle begins as a starting note. Each is then taken away, in the order that's given, if
// the rest can still be worked out without it.
pub fn Puzzle.new(answer: Grid, order: [Spot]) -> Puzzle {
  proved require is_singable(answer)
  claim result.answer == answer

  var clues = with_every_note(answer)
  for spot in order {
    invariant is_only_answer(answer, clues) and clues.chords == Clues.of(answer).chords

    var fewer = clues
    _ = fewer.starting_notes.swap_remove(spot)
    if settles_everything(fewer) { clues = fewer }
  }

  Puzzle { clues, answer }
}

fn with_every_note(answer: Grid) -> Clues {
  proved require is_singable(answer)
  claim is_only_answer(answer, result) and result.chords == Clues.of(answer).chords

  var clues = Clues.of(answer)
  spots = clues.spots()
  for at, spot in spots {
    invariant obeys(answer, clues) and clues.chords == Clues.of(answer).chords
    invariant every done in spots[..at] { clues.starting_notes.has(done) }

    clues.starting_notes[spot] = answer[spot.row][spot.column]
  }

  prove every row in 0..clues.rows() {
    every column in 0..clues.columns() {
      spots.has(Spot { row, column }) and clues.starting_notes.has(Spot { row, column })
    }
  }

  clues
}

fn settles_everything(clues: Clues) -> Bool {
  claim every a: Grid {
    every b: Grid {
      if result and obeys(a, clues) and obeys(b, clues) { a == b }
    }
  }

  deduce(clues).all(row => row.all(notes => notes.size == 1))
}
