// The tune that a finished grid thaws into. The rows are sung as bars of a melody, then the columns
// drip an octave higher, and a last chord comes home to do.
import ../shared/clues { Grid, Spot }
import ../shared/puzzle { Puzzle }
import ../shared/score { Beat, Score, chime_of, octave }

const eighth = 190ms
const drip = 140ms

// The tune waits for the player's last note to be heard.
const breath = Beat { sounds: [], singers: [], length: 700ms }

// Each is a bar of six eighths, as pairs of a column and a length. Even and odd rows take turns,
// so that one bar seems to answer another.
table rhythm(columns: Int, is_answer: Bool) -> List<(Size, Int)> {
  2 | false => [(0, 2), (1, 1), (0, 1), (1, 2)]
  2 | true  => [(0, 3), (1, 3)]
  3 | false => [(0, 2), (1, 1), (2, 3)]
  3 | true  => [(0, 1), (1, 1), (0, 1), (2, 3)]
  _ | false => [(0, 2), (1, 1), (2, 2), (3, 1)]
  _ | true  => [(0, 1), (1, 1), (2, 1), (3, 3)]
}

pub fn thaw_score(puzzle: Puzzle) -> Score {
  require 2 <= puzzle.clues.columns() <= 4

  grid = puzzle.answer
  var beats: Score = [breath]
  for row in 0..grid.size { beats.append(bar(grid, row)) }
  for column in 0..grid[0].size { beats.append(drips(grid, column)) }
  beats.push(last_chord(puzzle.clues.spots()))
  beats
}

// The first beat has the row's lowest note under it, an octave down.
fn bar(grid: Grid, row: Size) -> Score {
  notes = grid[row]
  var beats = rhythm(notes.size, row % 2 == 1).map(((column, eighths)) => Beat {
    sounds: [chime_of(notes[column])],
    singers: [:icicle(Spot { row, column })],
    length: eighth * eighths,
  })

  lowest = notes.map(note => note.cents).min() else panic("a row has no notes")
  beats[0].sounds.push(:chime(lowest - octave))
  beats
}

fn drips(grid: Grid, column: Size) -> Score {
  List.filled_by(grid.size, row => Beat {
    sounds: [:chime(grid[row][column].cents + octave)],
    singers: [:icicle(Spot { row, column })],
    length: if row == grid.size - 1 { drip * 2 } else { drip },
  })
}

fn last_chord(spots: [Spot]) -> Beat {
  Beat {
    sounds: [:chime(-octave), chime_of(:do), chime_of(:mi), chime_of(:sol), :chime(octave)],
    singers: spots.map(spot => :icicle(spot)),
    length: 1800ms,
  }
}
