// What a player is told about a grid, and what it means for a grid to obey that.
import json { Json }
import ./scale { Note, Step, step_between }

// A grid is a list of rows, from the top down.
pub type Grid = List<List<Note>>

pub data Spot { row: Size, column: Size }

pub Spot is Json

// People count from 1.
pub fn Spot.words(self) -> Text { "row {@row + 1}, column {@column + 1}" }

pub data Clues {
  // Each row's notes, from low to high.
  chords: List<List<Note>>,
  // Each column's steps, from the top down.
  contours: List<List<Step>>,
  starting_notes: Map<Spot, Note> = Map(),
} where contours.all(contour => contour.size == chords.size - 1)

pub fn Clues.rows(self) -> Size { @chords.size }
pub fn Clues.columns(self) -> Size { @contours.size }

pub fn Clues.contains(self, spot: Spot) -> Bool { spot.row < @rows() and spot.column < @columns() }

// Every spot of the grid, in reading order.
pub fn Clues.spots(self) -> List<Spot> {
  claim every spot: Spot { result.has(spot) == @contains(spot) }

  var spots = List<Spot>()
  for row in 0..@rows() {
    for column in 0..@columns() { spots.push(Spot { row, column }) }
  }

  spots
}

pub spec fn has_shape<T>(grid: [List<T>], rows: Int, columns: Int) -> Bool {
  grid.size == rows and every row in 0..rows { grid[row].size == columns }
}

pub spec fn has_no_repeats(notes: [Note]) -> Bool {
  every a in 0..notes.size {
    every b in 0..notes.size { a == b or notes[a] != notes[b] }
  }
}

// The rules of the game. Each row uses exactly the notes of its chord, once each. Each column rises
// and falls as its whistle does, and the starting notes are where they were put.
pub spec fn obeys(grid: Grid, clues: Clues) -> Bool {
  has_shape(grid, clues.rows(), clues.columns())
    and every row in 0..clues.rows() {
      has_no_repeats(grid[row])
        and every note: Note { grid[row].has(note) == clues.chords[row].has(note) }
    }
    and every row in 1..clues.rows() {
      every column in 0..clues.columns() {
        step_between(grid[row - 1][column], grid[row][column]) == clues.contours[column][row - 1]
      }
    }
    and every row in 0..clues.rows() {
      every column in 0..clues.columns() {
        if clues.starting_notes.get(Spot { row, column }) is some(note) {
          grid[row][column] == note
        }
      }
    }
}

// A grid that can be a puzzle's answer: a rectangle with no note twice in a row.
pub spec fn is_singable(grid: Grid) -> Bool {
  grid.size > 0
    and has_shape(grid, grid.size, grid[0].size)
    and every row in 0..grid.size { has_no_repeats(grid[row]) }
}

// The notes come out in the scale's order, so nothing is left of the order that they were in.
pub fn chord_of(notes: [Note]) -> List<Note> {
  claim every note: Note { result.has(note) == notes.has(note) }

  Note.all.filter(note => notes.has(note))
}

pub fn contour_of(melody: [Note]) -> List<Step> {
  require melody.size > 0
  claim result.size == melody.size - 1
  claim every i in 0..result.size { result[i] == step_between(melody[i], melody[i + 1]) }

  List.filled_by(melody.size - 1, i => step_between(melody[i], melody[i + 1]))
}

// The chords and contours of a grid, with no starting notes yet.
pub fn Clues.of(grid: Grid) -> Clues {
  proved require is_singable(grid)
  claim obeys(grid, result)
  claim result.starting_notes.is_empty()

  Clues {
    chords: grid.map(row => chord_of(row)),
    contours: List.filled_by(grid[0].size, column => contour_of(grid.map(row => row[column]))),
  }
}
