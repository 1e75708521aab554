// The song that's open, and the moves that a player can make in it.
import ./board { Board, Work }
import ./clues { Spot }
import ./playback
import ./rehearsal
import ./scale { Note }
import ./score
import ./songbook { Song }

pub var song: Song = 1
pub var selected = Spot { row: 0, column: 0 }
var work = Work {}

live puzzle = songbook.compose(@song)
pub live board = Board { puzzle: @puzzle, work: @work }
pub live clues = @puzzle.clues

pub fn select(spot: Spot) {
  @selected = spot
  if @board.note_at(spot) is some(note) { playback.ring(note, :icicle(spot)) }
}

// A bar always sounds its note, even when the selected icicle can't take it.
pub fn press(note: Note) {
  playback.ring(
    note,
    if @board.is_starting_note(@selected) { :bar(note) } else { :icicle(@selected) },
  )
  tune(note)
}

pub fn tune(note: Note?) {
  var changed = copy @board
  changed.tune(@selected, note)
  @work = changed.work
}

pub fn ring_chord(row: Size) { playback.perform(score.chord_score(@clues.chords[row], row)) }

pub fn whistle(column: Size) {
  playback.perform(score.whistle_score(@clues.contours[column], column))
}

pub fn rehearse_row(row: Size) { playback.perform(rehearsal.row_score(@board, row)) }
pub fn rehearse_column(column: Size) { playback.perform(rehearsal.column_score(@board, column)) }
