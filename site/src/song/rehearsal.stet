// Scores of the player's own notes, to compare with the clues.
import ./board { Board }
import ../shared/clues { Spot }
import ../shared/score { Beat, Score, Sound, chime_of }

spec fn sings(board: Board, spot: Spot, sound: Sound) -> Bool {
  board.note_at(spot) is some(note) and sound == :chime(note.cents)
}

// The icicles sing together. Any that are silent stay so.
fn together(board: Board, spots: [Spot], length: Duration) -> Beat {
  // An ear gives nothing away, since it plays just the notes that are on the board.
  claim every sound: Sound {
    result.sounds.has(sound) == any spot in spots { sings(board, spot, sound) }
  }

  Beat {
    sounds: spots.filter_map(spot => board.note_at(spot).map(chime_of)),
    singers: spots.map(spot => :icicle(spot)),
    length,
  }
}

pub fn row_score(board: Board, row: Size) -> Score {
  require row < board.clues().rows()
  claim result.size == 1
  claim every sound: Sound {
    result[0].sounds.has(sound)
      == any column in 0..board.clues().columns() { sings(board, Spot { row, column }, sound) }
  }

  [together(board, board.clues().spots().filter(spot => spot.row == row), 1400ms)]
}

pub fn column_score(board: Board, column: Size) -> Score {
  claim result.size == board.clues().rows()
  claim every row, beat in result {
    every sound: Sound {
      beat.sounds.has(sound) == sings(board, Spot { row, column }, sound)
    }
  }

  List.filled_by(board.clues().rows(), row => together(board, [Spot { row, column }], 600ms))
}
