// The song that's open, and the moves that a player can make in it.
import ./board { Board, Place, Work }
import ./clues { Spot }
import ./playback
import ./rehearsal
import ./scale { Note }
import ./score
import ./songbook { Song }
import ./tune

// What pressing one of the five bars does, besides sounding its note.
pub table Mode | label: Str {
  tune         | "Tune"
  pencil       | "Pencil"
  listen       | "Listen"
}

pub var song: Song = 1
pub var selected = Place.icicle(Spot { row: 0, column: 0 })
pub var mode = Mode.tune
pub var shows_written = false
var work = Work {}

live puzzle = songbook.compose(@song)
pub live board = Board { puzzle: @puzzle, work: @work }
pub live clues = @puzzle.clues
pub live is_thawed = @board.is_thawed()

// Once the ice has thawed, the clues have nothing left to hide.
pub live reveals_clues = @shows_written or @is_thawed

// A thawed grid is left alone, so that a stray press can't spoil it.
fn change(make_change: fn(edit Board)) {
  if @is_thawed { return }
  var changed = copy @board
  make_change(edit changed)
  @work = changed.work
  if @is_thawed { play_tune() }
}

pub fn play_tune() { playback.perform(tune.thaw_score(@puzzle)) }

pub fn start_over() {
  playback.silence()
  @work = Work {}
}

pub fn choose_mode(chosen: Mode) { @mode = chosen }

pub fn show_written(is_shown: Bool) {
  @shows_written = is_shown

  // A written chord covers the slate, so nothing more can be penciled there.
  if is_shown and @selected is :slate(row) { @selected = :icicle(Spot { row, column: 0 }) }
}

pub fn is_selected(place: Place) -> Bool { @selected == place and not @is_thawed }

pub fn select(place: Place) {
  @selected = place
  if place is :icicle(spot) and @board.note_at(spot) is some(note) {
    playback.ring(note, :icicle(spot))
  }
}

pub fn press(note: Note) {
  place = @selected
  if @mode == :tune
      and place is :icicle(spot)
      and not @board.is_starting_note(spot)
      and not @is_thawed {
    playback.ring(note, :icicle(spot))
    change(it => it.tune(spot, note))
    return
  }

  // A slate only takes pencil, so there the Tune mode pencils too.
  playback.ring(note, :bar(note))
  if @mode != :listen { change(it => it.toggle_pencil(place, note)) }
}

pub fn cycle_step(spot: Spot) { change(it => it.cycle_step(spot)) }

pub fn clear() {
  place = @selected
  change(it => it.clear(place))
}

pub fn ring_chord(row: Size) { playback.perform(score.chord_score(@clues.chords[row], row)) }

pub fn whistle(column: Size) {
  playback.perform(score.whistle_score(@clues.contours[column], column))
}

pub fn rehearse_row(row: Size) { playback.perform(rehearsal.row_score(@board, row)) }
pub fn rehearse_column(column: Size) { playback.perform(rehearsal.column_score(@board, column)) }
