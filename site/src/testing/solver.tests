// A slow and obvious solver, which shares no code with the page's own reasoning.
import ../shared/clues { Clues, Grid, Spot }
import ../shared/scale { Note }

fn orderings(notes: List<Note>) -> List<List<Note>> {
  if notes.is_empty() { return [[]] }
  notes.flat_map(
    first => orderings(notes.filter(note => note != first)).map(rest => [first] + rest)
  )
}

fn can_follow(clues: Clues, above: Grid, row: List<Note>) -> Bool {
  for column, note in row {
    start = clues.starting_notes.get(Spot { row: above.size, column })
    if start is some(wanted) and wanted != note { return false }
    previous = above.last() else continue
    rise = note.cents - previous[column].cents
    is_right = match clues.contours[column][above.size - 1] {
      :higher => rise > 0
      :lower => rise < 0
      :same => rise == 0
    }

    if not is_right { return false }
  }

  true
}

// Tries every order of every chord.
pub fn all_answers(clues: Clues) -> List<Grid> {
  var grids: List<Grid> = [[]]
  for chord in clues.chords {
    rows = orderings(chord)
    grids = grids.flat_map(
      above => rows.filter(row => can_follow(clues, above, row)).map(row => above + [row])
    )
  }

  grids
}
