// Playing a song from the keyboard. The help's list of keys comes from the same commands.
import widgets/shortcuts { Command }
import ./board { Place }
import ./game { Mode }
import ../shared/clues { Spot }
import ../shared/scale { Note }

pub type Action =
  | press(Note)
  | move(down: Int, across: Int)
  | choose(Mode)
  | ring_chord
  | whistle
  | rehearse_row
  | rehearse_column
  | cycle_step
  | clear
  | hint
  | undo
  | redo

pub const commands: List<Command<Action>> = [
  Command { keys: "1", label: "do", id: :press(:do) },
  Command { keys: "2", label: "re", id: :press(:re) },
  Command { keys: "3", label: "mi", id: :press(:mi) },
  Command { keys: "4", label: "sol", id: :press(:sol) },
  Command { keys: "5", label: "la", id: :press(:la) },
  Command { keys: "up", label: "Move up", id: :move(down: -1, across: 0) },
  Command { keys: "down", label: "Move down", id: :move(down: 1, across: 0) },
  Command { keys: "left", label: "Move left", id: :move(down: 0, across: -1) },
  Command { keys: "right", label: "Move right", id: :move(down: 0, across: 1) },
  Command { keys: "c", label: "Ring this row's chord", id: :ring_chord },
  Command { keys: "shift+c", label: "Hear your row", id: :rehearse_row },
  Command { keys: "w", label: "Whistle this column", id: :whistle },
  Command { keys: "shift+w", label: "Hear your column", id: :rehearse_column },
  Command { keys: "s", label: "Guess the step above", id: :cycle_step },
  Command { keys: "t", label: "Tune", id: :choose(:tune) },
  Command { keys: "p", label: "Pencil", id: :choose(:pencil) },
  Command { keys: "l", label: "Listen", id: :choose(:listen) },
  Command { keys: "h", label: "Hint", id: :hint },
  Command { keys: "backspace", label: "Clear", id: :clear },
  Command { keys: "delete", label: "Clear", id: :clear },
  Command { keys: "mod+z", label: "Undo", id: :undo },
  Command { keys: "mod+shift+z", label: "Redo", id: :redo },
]

var listener = shortcuts.Listener()

pub fn handle(event: KeyEvent) {
  action = @listener.press(event, commands) else return

  // A key that's held down would otherwise hammer a note, or run through both parts of a hint.
  if event.repeat and action is not :move(_, _) | :undo | :redo { return }
  before = game.selected
  run(action)
  if game.selected != before { focus(game.selected) }
}

fn run(action: Action) {
  (row, column) = position(game.selected)
  match action {
    :press(note) => game.press(note)
    :move(down, across) => move_to(row + down, column + across)
    :choose(mode) => game.choose_mode(mode)
    :ring_chord => game.ring_chord(row)
    :rehearse_row => game.rehearse_row(row)
    :whistle => if column >= 0 { game.whistle(column) }
    :rehearse_column => if column >= 0 { game.rehearse_column(column) }
    :cycle_step => if column >= 0 and row > 0 and not game.reveals_clues {
      game.cycle_step(Spot { row, column })
    }
    :clear => game.clear()
    :hint => game.ask_for_hint()
    :undo => game.undo_move()
    :redo => game.redo_move()
  }
}

// The slates count as column -1.
fn position(place: Place) -> (Int, Int) {
  match place {
    :icicle(spot) => (spot.row, spot.column)
    :slate(row) => (row, -1)
  }
}

fn move_to(row: Int, column: Int) {
  leftmost = if game.reveals_clues { 0 } else { -1 }
  if 0 <= row < game.clues.rows() and leftmost <= column < game.clues.columns() {
    game.select(if column < 0 { :slate(row) } else { :icicle(Spot { row, column }) })
  }
}

fn focus(place: Place) {
  match place {
    :icicle(spot) => Window.focus("icicle-{spot.row}-{spot.column}")
    :slate(row) => Window.focus("slate-{row}")
  }
}
