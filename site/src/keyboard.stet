// Playing from the keyboard. The help's list of keys comes from the same commands.
import widgets/shortcuts { Command, Keys }
import ./board { Place }
import ./clues { Spot }
import ./game { Mode }
import ./practice
import ./scale { Note }

pub type Action =
  | press(Note)
  | move(down: Int, across: Int)
  | choose(Mode)
  | ring_chord
  | whistle
  | rehearse_row
  | rehearse_column
  | cycle_step
  | clear
  | hint
  | undo
  | redo

fn command<T>(keys: Keys, label: Str, take id: T) -> Command<T> { Command { id, label, keys } }

pub const commands: List<Command<Action>> = [
  command("1", "do", :press(:do)),
  command("2", "re", :press(:re)),
  command("3", "mi", :press(:mi)),
  command("4", "sol", :press(:sol)),
  command("5", "la", :press(:la)),
  command("up", "Move up", :move(down: -1, across: 0)),
  command("down", "Move down", :move(down: 1, across: 0)),
  command("left", "Move left", :move(down: 0, across: -1)),
  command("right", "Move right", :move(down: 0, across: 1)),
  command("c", "Ring this row's chord", :ring_chord),
  command("shift+c", "Hear your row", :rehearse_row),
  command("w", "Whistle this column", :whistle),
  command("shift+w", "Hear your column", :rehearse_column),
  command("s", "Guess the step above", :cycle_step),
  command("t", "Tune", :choose(:tune)),
  command("p", "Pencil", :choose(:pencil)),
  command("l", "Listen", :choose(:listen)),
  command("h", "Hint", :hint),
  command("backspace", "Clear", :clear),
  command("delete", "Clear", :clear),
  command("mod+z", "Undo", :undo),
  command("mod+shift+z", "Redo", :redo),
]

// A choice is a note or a whistle, counted from the left.
pub type PracticeAction = choose(Size) | play_again | leave

pub const practice_commands: List<Command<PracticeAction>> = [
  command("1", "do, or higher", :choose(0)),
  command("2", "re, or lower", :choose(1)),
  command("3", "mi, or same", :choose(2)),
  command("4", "sol", :choose(3)),
  command("5", "la", :choose(4)),
  command("c", "Play it again", :play_again),
  command("escape", "Leave the room", :leave),
]

var listener = shortcuts.Listener()

pub fn handle_in_practice(event: KeyEvent) {
  action = @listener.press(event, practice_commands) else return
  if event.repeat { return }
  match action {
    :choose(position) => if practice.stage is :asking(current)
        and current.lesson().choices().get(position) is some(choice) {
      practice.press(choice)
    }
    :play_again => practice.play_question()
    :leave => practice.leave()
  }
}

pub fn handle(event: KeyEvent) {
  // The room keeps its keys to itself, but a browser may have let the focus fall out of it.
  if practice.stage is not :closed { return }
  action = @listener.press(event, commands) else return

  // A key that's held down would otherwise hammer a note, or run through both parts of a hint.
  if event.repeat and action is not :move(_, _) | :undo | :redo { return }
  before = game.selected
  run(action)
  if game.selected != before { focus(game.selected) }
}

fn run(action: Action) {
  (row, column) = position(game.selected)
  match action {
    :press(note) => game.press(note)
    :move(down, across) => move_to(row + down, column + across)
    :choose(mode) => game.choose_mode(mode)
    :ring_chord => game.ring_chord(row)
    :rehearse_row => game.rehearse_row(row)
    :whistle => if column >= 0 { game.whistle(column) }
    :rehearse_column => if column >= 0 { game.rehearse_column(column) }
    :cycle_step => if column >= 0 and row > 0 and not game.reveals_clues {
      game.cycle_step(Spot { row, column })
    }
    :clear => game.clear()
    :hint => game.ask_for_hint()
    :undo => game.undo_move()
    :redo => game.redo_move()
  }
}

// The slates count as column -1.
fn position(place: Place) -> (Int, Int) {
  match place {
    :icicle(spot) => (spot.row, spot.column)
    :slate(row) => (row, -1)
  }
}

fn move_to(row: Int, column: Int) {
  leftmost = if game.reveals_clues { 0 } else { -1 }
  if 0 <= row < game.clues.rows() and leftmost <= column < game.clues.columns() {
    game.select(if column < 0 { :slate(row) } else { :icicle(Spot { row, column }) })
  }
}

fn focus(place: Place) {
  match place {
    :icicle(spot) => Window.focus("icicle-{spot.row}-{spot.column}")
    :slate(row) => Window.focus("slate-{row}")
  }
}
