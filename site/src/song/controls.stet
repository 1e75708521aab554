// A song's five notes, and the tools that go with them.
import icons { Icon }
import widgets/dialog
import ./game { Mode }
import ./repeats
import ../shared/bars { Bar, Bars }
import ../shared/scale { Note }
import ../shared/songbook { Song }

pub view Notes() {
  <Bars>
    for note in Note.all {
      <Bar note={note} on.click={game.press(note)}>{note.name}</Bar>
    }
  </Bars>
}

table icon_for(mode: Mode) -> icons.Drawing {
  :tune   => icons.music
  :pencil => icons.pencil
  :listen => icons.headphones
}

pub view Modes() {
  <div class="segmented modes" role="group" aria-label="What the notes do">
    for mode in Mode.all {
      <button aria-pressed={game.mode == mode} on.click={game.choose_mode(mode)}>
        <Icon name={icon_for(mode)}/>{mode.label}
      </button>
    }
  </div>
}

pub view Tools() {
  <div class="tools">
    <button class="ghost" disabled={not game.can_undo} on.click={game.undo_move()}>
      <Icon name={icons.undo_2}/>"Undo"
    </button>
    <button class="ghost" disabled={not game.can_redo} on.click={game.redo_move()}>
      <Icon name={icons.redo_2}/>"Redo"
    </button>
    <button class="ghost" on.click={game.clear()}><Icon name={icons.eraser}/>"Clear"</button>
    <button class="ghost" on.click={if not repeats.is_repeat(event) { game.ask_for_hint() }}>
      <Icon name={icons.lightbulb}/>"Hint"
    </button>
    <button class="ghost" on.click={game.start_over()}>
      <Icon name={icons.snowflake}/>"Start over"
    </button>
  </div>
}

// These take the place of the modes and the tools when the ice has thawed.
pub view Encore(on.browse) {
  var is_asking = false

  // A task stops with its view, so the question goes if another tab freezes the song first.
  task ask {
    run while @is_asking

    is_agreed = await dialog.confirm(
      "Freeze it again?",
      detail: "The grid and its pencil notes will be cleared. The songbook keeps your award.",
      accept: "Freeze it",
      decline: "Keep it",
      is_destructive: true,
    )
    @is_asking = false
    if is_agreed { game.refreeze() }
  }

  <div class="encore">
    if Song.of(game.song + 1) is some(next) {
      <button class="primary" on.click={game.open(next)}>
        "Next song"<Icon name={icons.arrow_right}/>
      </button>
    } else {
      <button class="primary" on.click={on.browse()}>"Back to the songbook"</button>
    }
    <button on.click={game.play_tune()}><Icon name={icons.play}/>"Hear it again"</button>
    <button on.click={@is_asking = true}><Icon name={icons.snowflake}/>"Freeze it again"</button>
  </div>
}
