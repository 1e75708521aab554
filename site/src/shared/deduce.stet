// Reasons about a grid as a player would, by crossing notes out and never guessing.
import ./clues { Clues, Grid, Spot, has_shape, obeys }
import ./scale { Note, step_between }

// For each row and column, the notes that haven't been crossed out.
pub type Options = List<List<List<Note>>>

// Why an icicle can't sing a note.
pub type Objection =
  // Another icicle in the row has to sing it.
  | taken
  // The column's step couldn't reach it from the icicle above.
  | above
  // The column's step couldn't lead from it to the icicle below.
  | below
  // No other icicle in the row can sing this other note of the chord.
  | needed_for(Note)

pub spec fn allows(options: Options, grid: Grid, clues: Clues) -> Bool {
  every row in 0..clues.rows() {
    every column in 0..clues.columns() { options[row][column].has(grid[row][column]) }
  }
}

// An icicle may sing any note of its row's chord, unless it has a starting note.
pub fn first_options(clues: Clues) -> Options {
  claim has_shape(result, clues.rows(), clues.columns())
  claim every grid: Grid {
    if obeys(grid, clues) { allows(result, grid, clues) }
  }

  List.filled_by(clues.rows(), row => {
    List.filled_by(clues.columns(), column => {
      if clues.starting_notes.get(Spot { row, column }) is some(note) {
        [note]
      } else {
        clues.chords[row]
      }
    })
  })
}

fn is_taken(row: [List<Note>], column: Int, note: Note) -> Bool {
  for other, notes in row {
    if other != column and notes == [note] { return true }
  }

  false
}

fn fits_elsewhere(row: [List<Note>], column: Int, note: Note) -> Bool {
  for other, notes in row {
    if other != column and notes.has(note) { return true }
  }

  false
}

pub fn objection(clues: Clues, options: Options, spot: Spot, note: Note) -> Objection? {
  proved require has_shape(options, clues.rows(), clues.columns())
  proved require clues.contains(spot)

  // A right note is never crossed out.
  claim every grid: Grid {
    if obeys(grid, clues) and allows(options, grid, clues) and grid[spot.row][spot.column] == note {
      result is none
    }
  }

  Spot { row, column } = spot
  steps = clues.contours[column]
  if is_taken(options[row], column, note) { return :taken }
  if row > 0
      and not options[row - 1][column].any(from => step_between(from, note) == steps[row - 1]) {
    return :above
  }

  if row < steps.size
      and not options[row + 1][column].any(to => step_between(note, to) == steps[row]) {
    return :below
  }

  homeless = clues.chords[row].first_where(
    other => other != note and not fits_elsewhere(options[row], column, other)
  )
  :needed_for(try homeless)
}

// The notes of one icicle that there's no objection to.
pub fn survivors(clues: Clues, options: Options, spot: Spot) -> List<Note> {
  proved require has_shape(options, clues.rows(), clues.columns())
  proved require clues.contains(spot)
  claim every grid: Grid {
    if obeys(grid, clues) and allows(options, grid, clues) {
      result.has(grid[spot.row][spot.column])
    }
  }

  before = options[spot.row][spot.column]
  var notes = List<Note>()
  for at, note in before {
    invariant every grid: Grid {
      if obeys(grid, clues) and allows(options, grid, clues) {
        notes.has(grid[spot.row][spot.column]) or before[at..].has(grid[spot.row][spot.column])
      }
    }

    if objection(clues, options, spot, note) is none { notes.push(note) }
  }

  notes
}

// One round of reasoning, over the whole grid.
pub fn narrowed(clues: Clues, options: Options) -> Options {
  proved require has_shape(options, clues.rows(), clues.columns())
  claim has_shape(result, clues.rows(), clues.columns())
  claim every grid: Grid {
    if obeys(grid, clues) and allows(options, grid, clues) { allows(result, grid, clues) }
  }

  List.filled_by(clues.rows(), row => {
    List.filled_by(clues.columns(), column => survivors(clues, options, Spot { row, column }))
  })
}

// What's left when no more notes can be crossed out.
pub fn deduce(clues: Clues) -> Options {
  claim has_shape(result, clues.rows(), clues.columns())
  claim every grid: Grid {
    if obeys(grid, clues) { allows(result, grid, clues) }
  }

  var options = first_options(clues)
  loop {
    next = narrowed(clues, options)
    if next == options { return options }
    options = next
  }
}
