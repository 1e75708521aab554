import ./clues { Spot }
import ../testing/sheets { sheet_for }
import ../testing/solver { all_answers }

expect titles.size == song_count
expect Choir.all.flat_map(songs_for) == List.filled_by(song_count, i => i + 1)

test "a song has its choir's shape, and trying every order finds just its answer" {
  song = each(1..=song_count)
  puzzle = compose(song)
  expect puzzle.clues.rows() == choir_of(song).rows
  expect puzzle.clues.columns() == choir_of(song).columns
  expect all_answers(puzzle.clues) == [puzzle.answer]
}

test "no song has a starting note that it could do without" {
  clues = compose(each(1..=song_count)).clues
  for spot, _ in clues.starting_notes {
    var fewer = copy clues
    _ = fewer.starting_notes.swap_remove(spot)
    expect all_answers(fewer).size > 1
  }
}

// Saved work refers to a song by its number, so a change to the composer mustn't change the songs.
test "the songs are the ones that people's saved work belongs to" {
  song = each(1..=song_count)
  puzzle = compose(song)
  written = List.filled_by(puzzle.answer.size, row => {
    List.filled_by(puzzle.answer[row].size, column => {
      star = if puzzle.clues.starting_notes.has(Spot { row, column }) { "*" } else { "" }
      "{puzzle.answer[row][column].name}{star}"
    })
  })

  expect written == sheet_for(song).grid
  expect title(song) == sheet_for(song).title
}
