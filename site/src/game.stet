// The song that's open, and the moves that a player can make in it.
import ./board { Board, Work }
import ./clues { Spot }
import ./scale { Note }
import ./songbook { Song }

pub var song: Song = 1
pub var selected = Spot { row: 0, column: 0 }
var work = Work {}

live puzzle = songbook.compose(@song)
pub live board = Board { puzzle: @puzzle, work: @work }
pub live clues = @puzzle.clues

pub fn select(spot: Spot) { @selected = spot }

pub fn tune(note: Note?) {
  var changed = copy @board
  changed.tune(@selected, note)
  @work = changed.work
}
