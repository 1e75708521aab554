// Scores of the player's own notes, to compare with the clues.
import ./board { Board }
import ./clues { Spot }
import ./score { Beat, Score, chime_of }

// The icicles sing together. Any that are silent stay so.
fn together(board: Board, spots: [Spot], length: Duration) -> Beat {
  Beat {
    sounds: spots.filter_map(spot => board.note_at(spot).map(chime_of)),
    singers: spots.map(spot => :icicle(spot)),
    length,
  }
}

pub fn row_score(board: Board, row: Size) -> Score {
  [together(board, board.clues().spots().filter(spot => spot.row == row), 1400ms)]
}

pub fn column_score(board: Board, column: Size) -> Score {
  List.filled_by(board.clues().rows(), row => together(board, [Spot { row, column }], 600ms))
}
