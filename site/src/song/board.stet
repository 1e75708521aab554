// A puzzle, together with what the player has done to it.
import json { Json }
import ../shared/clues { Clues, Grid, Spot, chord_of, has_no_repeats, has_shape, obeys }
import ../shared/puzzle { Puzzle }
import ../shared/scale { Note, Step, step_between }

// Notes can be penciled beside an icicle, or on the slate under a row's bell.
pub type Place = icicle(Spot) | slate(row: Size)

pub Place is Json

// The player's own marks. Any value is safe with any puzzle, so saved work needs no checking.
pub data Work {
  tuned: Map<Spot, Note> = Map(),
  penciled: Map<Place, List<Note>> = Map(),
  // The step that the player thinks leads down to each spot.
  guessed_steps: Map<Spot, Step> = Map(),
}

pub Work is Json

pub spec fn has_a_mark(work: Work) -> Bool {
  (any spot: Spot { work.tuned.has(spot) or work.guessed_steps.has(spot) }) or any place: Place {
    any note: Note { (work.penciled.get(place) else []).has(note) }
  }
}

// A place keeps an empty list once its last penciled note has been rubbed out.
pub fn Work.is_blank(self) -> Bool {
  claim result == not has_a_mark(self)

  @tuned.is_empty() and @guessed_steps.is_empty() and @penciled.all((_, notes) => notes.is_empty())
}

pub data Board { puzzle: Puzzle, work: Work = Work {} }

pub fn Board.clues(self) -> read Clues { @puzzle.clues }

pub fn Board.is_starting_note(self, spot: Spot) -> Bool { @puzzle.clues.starting_notes.has(spot) }

// What an icicle sings, or none if it's still silent.
pub fn Board.note_at(self, spot: Spot) -> Note? {
  claim if @puzzle.clues.starting_notes.get(spot) is some(note) { result == some(note) }

  @puzzle.clues.starting_notes.get(spot) else @work.tuned.get(spot)
}

spec fn keeps_pencil_elsewhere(place: Place, before: Work, after: Work) -> Bool {
  every other: Place {
    other == place or after.penciled.get(other) == before.penciled.get(other)
  }
}

// Gives an icicle a note, or silences it.
pub fn Board.tune(edit self, spot: Spot, note: Note?) {
  claim identical(@work, Work { ..old @work, tuned: @work.tuned })
  claim if not @is_starting_note(spot) { @note_at(spot) == note }
  claim if @is_starting_note(spot) { identical(self, old self) }
  claim every other: Spot {
    other == spot or @note_at(other) == (old self).note_at(other)
  }

  if @is_starting_note(spot) { return }
  match note {
    some(chosen) => @work.tuned[spot] = chosen
    none => _ = @work.tuned.swap_remove(spot)
  }
}

// Each note comes once, and in the scale's order, whatever has been saved.
pub fn Board.penciled_at(self, place: Place) -> List<Note> {
  chord_of(@work.penciled.get(place) else [])
}

// Pencils a note in, or rubs it out if it's there.
pub fn Board.toggle_pencil(edit self, place: Place, note: Note) {
  claim every spot: Spot { @note_at(spot) == (old self).note_at(spot) }
  claim identical(@work, Work { ..old @work, penciled: @work.penciled })
  claim keeps_pencil_elsewhere(place, old @work, @work)
  claim every other: Note {
    other == note or @penciled_at(place).has(other) == (old self).penciled_at(place).has(other)
  }

  if place is :icicle(spot) and @is_starting_note(spot) { return }
  notes = @penciled_at(place)
  @work.penciled[place] = if notes.has(note) {
    notes.filter(other => other != note)
  } else {
    chord_of(notes + [note])
  }
}

pub fn Board.guessed_step(self, spot: Spot) -> Step? { @work.guessed_steps.get(spot) }

pub fn Board.cycle_step(edit self, spot: Spot) {
  claim every other: Spot { @note_at(other) == (old self).note_at(other) }
  claim identical(@work, Work { ..old @work, guessed_steps: @work.guessed_steps })
  claim every other: Spot {
    other == spot or @guessed_step(other) == (old self).guessed_step(other)
  }

  match @guessed_step(spot) {
    none => @work.guessed_steps[spot] = :higher
    some(:higher) => @work.guessed_steps[spot] = :lower
    some(:lower) => @work.guessed_steps[spot] = :same
    some(:same) => _ = @work.guessed_steps.swap_remove(spot)
  }
}

// An icicle loses its note first, and its pencil marks the next time.
pub fn Board.clear(edit self, place: Place) {
  claim every spot: Spot {
    is_silenced = place == :icicle(spot) and not @is_starting_note(spot)
    @note_at(spot) == if is_silenced { none } else { (old self).note_at(spot) }
  }

  claim identical(@work.guessed_steps, old @work.guessed_steps)
  claim keeps_pencil_elsewhere(place, old @work, @work)

  if place is :icicle(spot) and @note_at(spot) is not none {
    @tune(spot, none)
  } else if not @penciled_at(place).is_empty() {
    _ = @work.penciled.swap_remove(place)
  }
}

pub fn Board.row_notes(self, row: Size) -> List<Note?> {
  List.filled_by(@clues().columns(), column => @note_at(Spot { row, column }))
}

pub fn Board.column_notes(self, column: Size) -> List<Note?> {
  List.filled_by(@clues().rows(), row => @note_at(Spot { row, column }))
}

pub fn Board.is_full(self) -> Bool {
  claim result == every spot: Spot {
    if @clues().contains(spot) { @note_at(spot) is not none }
  }

  @clues().spots().all(spot => @note_at(spot) is not none)
}

spec fn sings(board: Board, grid: Grid) -> Bool {
  has_shape(grid, board.clues().rows(), board.clues().columns())
    and every row in 0..board.clues().rows() {
      every column in 0..board.clues().columns() {
        board.note_at(Spot { row, column }) == some(grid[row][column])
      }
    }
}

pub fn Board.is_thawed(self) -> Bool {
  // The ice never thaws early, and it never refuses a grid that obeys the clues.
  claim if result { sings(self, @puzzle.answer) }
  claim every grid: Grid {
    if sings(self, grid) { result == obeys(grid, @clues()) }
  }

  for row, notes in @puzzle.answer {
    for column, note in notes {
      if @note_at(Spot { row, column }) != some(note) { return false }
    }
  }

  true
}

// Whether another icicle in the row sings the same note. Seeing that gives no clue away.
pub fn Board.is_doubled(self, spot: Spot) -> Bool {
  claim result
    == (@note_at(spot) is not none and any column in 0..@clues().columns() {
      column != spot.column and @note_at(Spot { row: spot.row, column }) == @note_at(spot)
    })

  note = @note_at(spot) else return false
  for column in 0..@clues().columns() {
    if column != spot.column and @note_at(Spot { ..spot, column }) == some(note) { return true }
  }

  false
}

// Until the grid is full, judging a row or a column is left to the player's ear.
pub fn Board.is_row_unmatched(self, row: Size) -> Bool {
  require row < @clues().rows()
  claim if not @is_full() { not result }
  claim every grid: Grid {
    if sings(self, grid) { result == not fits_chord(grid, @clues(), row) }
  }

  @is_full() and not @matches_chord(row)
}

pub fn Board.is_column_unmatched(self, column: Size) -> Bool {
  require column < @clues().columns()
  claim if not @is_full() { not result }
  claim every grid: Grid {
    if sings(self, grid) { result == not fits_whistle(grid, @clues(), column) }
  }

  @is_full() and not @matches_whistle(column)
}

spec fn fits_chord(grid: Grid, clues: Clues, row: Int) -> Bool {
  has_no_repeats(grid[row])
    and every note: Note { grid[row].has(note) == clues.chords[row].has(note) }
}

spec fn fits_whistle(grid: Grid, clues: Clues, column: Int) -> Bool {
  every row in 1..grid.size {
    step_between(grid[row - 1][column], grid[row][column]) == clues.contours[column][row - 1]
  }
}

pub fn Board.unmatched_count(self) -> Int {
  // A player whose grid is full is never left with no thaw and no lead.
  claim every grid: Grid {
    if sings(self, grid) { (result == 0) == obeys(grid, @clues()) }
  }

  var count = 0
  for row in 0..@clues().rows() {
    invariant count >= 0
    invariant every grid: Grid {
      if sings(self, grid) {
        (count == 0) == every done in 0..row { fits_chord(grid, @clues(), done) }
      }
    }

    if @is_row_unmatched(row) { count += 1 }
  }

  spec in_rows = count
  for column in 0..@clues().columns() {
    invariant count >= in_rows
    invariant every grid: Grid {
      if sings(self, grid) {
        (count == in_rows) == every done in 0..column { fits_whistle(grid, @clues(), done) }
      }
    }

    if @is_column_unmatched(column) { count += 1 }
  }

  count
}

fn Board.matches_chord(self, row: Size) -> Bool {
  require row < @clues().rows()
  claim every grid: Grid {
    if sings(self, grid) { result == fits_chord(grid, @clues(), row) }
  }

  notes = @row_notes(row)
  chord = @clues().chords[row]
  prove every note: Note {
    (notes.count(sung => sung == some(note)) == 0) == not notes.has(some(note))
  }

  prove every note: Note {
    (notes.count(sung => sung == some(note)) <= 1) == is_at_most_once(notes, note)
  } by {
    counts_repeats(notes, note)
  }

  prove every grid: Grid {
    if sings(self, grid) {
      notes.size == grid[row].size
        and every column in 0..notes.size { notes[column] == some(grid[row][column]) }
    }
  }

  prove every grid: Grid {
    if sings(self, grid) {
      every note: Note { grid[row].has(note) == notes.has(some(note)) }
    }
  }

  prove every grid: Grid {
    if sings(self, grid) {
      has_no_repeats(grid[row]) == every note: Note { is_at_most_once(notes, note) }
    }
  }

  Note.all.all(
    note => notes.count(sung => sung == some(note)) == if chord.has(note) { 1 } else { 0 }
  )
}

spec fn is_at_most_once(notes: [Note?], note: Note) -> Bool {
  every a in 0..notes.size {
    every b in 0..a { notes[a] != some(note) or notes[b] != some(note) }
  }
}

proof fn counts_repeats(notes: [Note?], note: Note) {
  claim (notes.count(sung => sung == some(note)) <= 1) == is_at_most_once(notes, note)

  if notes.size > 0 { counts_repeats(notes[..notes.size - 1], note) }
}

fn Board.matches_whistle(self, column: Size) -> Bool {
  require column < @clues().columns()
  claim every grid: Grid {
    if sings(self, grid) { result == fits_whistle(grid, @clues(), column) }
  }

  for row, step in @clues().contours[column] {
    from = @note_at(Spot { row, column }) else return false
    to = @note_at(Spot { row: row + 1, column }) else return false
    if step_between(from, to) != step { return false }
  }

  true
}
