// Practicing from the keyboard. The help's list of keys comes from the same commands.
import widgets/shortcuts { Command }
import ./practice

// A choice is a note or a whistle, counted from the left.
pub type Action = choose(Size) | play_again | leave

pub const commands: List<Command<Action>> = [
  Command { keys: "1", label: "do, or higher", id: :choose(0) },
  Command { keys: "2", label: "re, or lower", id: :choose(1) },
  Command { keys: "3", label: "mi, or same", id: :choose(2) },
  Command { keys: "4", label: "sol", id: :choose(3) },
  Command { keys: "5", label: "la", id: :choose(4) },
  Command { keys: "c", label: "Play it again", id: :play_again },
  Command { keys: "escape", label: "Leave the room", id: :leave },
]

var listener = shortcuts.Listener()

pub fn handle(event: KeyEvent) {
  action = @listener.press(event, commands) else return
  if event.repeat { return }
  match action {
    :choose(position) => if practice.stage is :asking(current)
        and current.lesson().choices().get(position) is some(choice) {
      practice.press(choice)
    }
    :play_again => practice.play_question()
    :leave => practice.leave()
  }
}
