// The song that's open, and the moves that a player can make in it.
import ./board { Board, Work }
import ./clues { Spot }
import ./playback
import ./scale { Note }
import ./songbook { Song }

pub var song: Song = 1
pub var selected = Spot { row: 0, column: 0 }
var work = Work {}

live puzzle = songbook.compose(@song)
pub live board = Board { puzzle: @puzzle, work: @work }
pub live clues = @puzzle.clues

pub fn select(spot: Spot) {
  @selected = spot
  if @board.note_at(spot) is some(note) { playback.ring(note, :icicle(spot)) }
}

// A bar always sounds its note, even when the selected icicle can't take it.
pub fn press(note: Note) {
  playback.ring(
    note,
    if @board.is_starting_note(@selected) { :bar(note) } else { :icicle(@selected) },
  )
  tune(note)
}

pub fn tune(note: Note?) {
  var changed = copy @board
  changed.tune(@selected, note)
  @work = changed.work
}
