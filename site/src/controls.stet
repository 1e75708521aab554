// The five notes, and the tools that go with them.
import icons { Icon }
import ./game
import ./playback
import ./scale { Note }

pub view Notes() {
  <div class="notes" role="group" aria-label="Notes, from low to high">
    for note in Note.all {
      <button
        class="plain note"
        data-note={note.name}
        style.--rank={Int(note)}
        on.click={game.press(note)}
        class.ringing={playback.singers.has(:bar(note))}
      >
        {note.name}
      </button>
    }
  </div>
}

pub view Tools() {
  <div class="tools">
    <button class="ghost" on.click={game.tune(none)}><Icon name={icons.eraser}/>"Clear"</button>
  </div>
}
