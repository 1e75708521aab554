// The song that's open, and the moves that a player can make in it.
import storage
import extra/undo
import ./board { Board, Place, Work }
import ./hints { Hint }
import ./progress { Progress }
import ./rehearsal
import ./saved_progress
import ./tune
import ../shared/clues { Spot }
import ../shared/playback
import ../shared/salvage
import ../shared/scale { Note }
import ../shared/score
import ../shared/songbook { Song }

// What pressing one of the five bars does, besides sounding its note.
pub table Mode | label: Str {
  tune         | "Tune"
  pencil       | "Pencil"
  listen       | "Listen"
}

const save_key = "icicle-choir"

live saved = storage.slot(
  save_key,
  Progress(),
  from_text: saved_progress.read,
  on.outside_change: forget_the_past(),
)

live keeper = salvage.keeper(@saved, save_key, @saved.value.was_damaged)

// Each tab keeps its own song open.
pub var song = @saved.value.last_song
pub var mode = Mode.tune

// This is none until the player picks a place in this song.
var chosen: Place? = none
pub var hint: Hint? = none

// How many times the player has asked for the hint that's showing.
pub var hint_presses = 0
var history = undo.History<Work>.new()

live puzzle = songbook.compose(@song)
pub live clues = @puzzle.clues
pub live attempt = @saved.value.attempt(@song)
pub live progress_made = @saved.value
pub live board = @saved.value.board(@song, @puzzle)
pub live is_thawed = @board.is_thawed()
pub live can_undo = @history.can_undo() and not @is_thawed
pub live can_redo = @history.can_redo() and not @is_thawed
pub live is_switch_on = @saved.value.is_switch_on(@song, @puzzle)
pub live reveals_clues = @saved.value.reveals_clues(@song, @puzzle)
pub live chords_to_practice = @saved.value.chords_to_practice(@song, @puzzle)

pub fn dismiss_damage() { @keeper.change(it => it.dismiss_damage()) }

pub live selected: Place = match @chosen {
  none => :icicle(first_to_tune())
  // A written chord covers its slate, so nothing more can be penciled there.
  some(:slate(row)) if @reveals_clues => :icicle(Spot { row, column: 0 })
  some(place) => place
}

fn first_to_tune() -> Spot {
  @clues.spots().first_where(spot => not @clues.starting_notes.has(spot))
    else panic("every icicle is a starting note")
}

// Undo and a hint are both about the board as it was.
fn forget_the_past() {
  @history.clear()
  @hint = none
}

pub fn open(number: Song) {
  if number == @song { return }
  playback.silence()
  @song = number
  @chosen = none
  @mode = :tune
  forget_the_past()
  @keeper.change(it => it.open(number))
}

// A thawed grid is left alone, so that a stray press can't spoil it.
fn change(make_change: fn(edit Board)) {
  if @is_thawed { return }
  var changed = copy @board
  make_change(edit changed)
  if changed.work == @board.work { return }
  @history.record(@board.work)
  save(changed.work)
}

fn save(work: Work) {
  if work.tuned != @board.work.tuned { @hint = none }
  (number, seen, changed) = (@song, @board.work, Board { puzzle: @puzzle, work })
  @keeper.change(it => it.record(number, seen, changed))
  if @is_thawed { play_tune() }
}

pub fn undo_move() {
  var work = copy @board.work
  if @can_undo and @history.undo(edit work) { save(work) }
}

pub fn redo_move() {
  var work = copy @board.work
  if @can_redo and @history.redo(edit work) { save(work) }
}

pub fn start_over() {
  if not @board.work.is_blank() { change(it => it.work = Work {}) }
}

pub fn refreeze() {
  (number, current) = (@song, @puzzle)
  playback.silence()
  forget_the_past()
  @keeper.change(it => it.refreeze(number, current))
}

// The first press says where to look, and the second explains.
pub fn ask_for_hint() {
  (number, current) = (@song, @puzzle)
  found = @keeper.change(it => it.take_hint(number, current)) else return
  @hint_presses = if @hint is none { 1 } else { @hint_presses + 1 }
  @chosen = :icicle(found.spot)
  @mode = :tune
  @hint = found
}

pub fn play_tune() { playback.perform(tune.thaw_score(@puzzle)) }

pub fn choose_mode(wanted: Mode) { @mode = wanted }

pub fn set_switch(is_on: Bool) {
  (number, seen) = (@song, @board)
  @keeper.change(it => it.set_switch(number, seen, is_on))
}

pub fn is_selected(place: Place) -> Bool { @selected == place and not @is_thawed }

pub fn select(place: Place) {
  @chosen = place
  if place is :icicle(spot) and @board.note_at(spot) is some(note) {
    playback.ring(note, :icicle(spot))
  }
}

pub fn press(note: Note) {
  place = @selected
  if @mode == :tune and place is :icicle(spot) and can_tune(spot) {
    // The thaw begins by hushing everything, so the note that causes it has to sound afterward.
    change(it => it.tune(spot, note))
    playback.ring(note, :icicle(spot))
    return
  }

  // A slate only takes pencil, so there the Tune mode pencils too.
  if @mode != :listen { change(it => it.toggle_pencil(place, note)) }
  playback.ring(note, :bar(note))
}

fn can_tune(spot: Spot) -> Bool { not @is_thawed and not @board.is_starting_note(spot) }

pub fn cycle_step(spot: Spot) { change(it => it.cycle_step(spot)) }

pub fn clear() {
  place = @selected
  change(it => it.clear(place))
}

pub fn ring_chord(row: Size) {
  claim playback.perform called
  claim before playback.perform(played) {
    last score.chord_score(row: row) returned made and played == made
  }

  playback.perform(score.chord_score(@clues, row))
}

pub fn whistle(column: Size) {
  claim playback.perform called
  claim before playback.perform(played) {
    last score.whistle_score(column: column) returned made and played == made
  }

  playback.perform(score.whistle_score(@clues, column))
}

pub fn rehearse_row(row: Size) { playback.perform(rehearsal.row_score(@board, row)) }
pub fn rehearse_column(column: Size) { playback.perform(rehearsal.column_score(@board, column)) }
