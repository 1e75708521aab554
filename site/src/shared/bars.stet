// The five notes, drawn as the bars of a glockenspiel. A song and the room each have a set.
import ./playback
import ./scale { Note }

pub view Bars(children: view()) {
  <div class="notes" role="group" aria-label="Notes, from low to high">children()</div>
}

pub view Bar(note: Note, children: view(), ...button) {
  <button
    class="plain note"
    class.ringing={playback.singers.has(:bar(note))}
    data-note={note.name}
    style.--rank={Int(note)}
    ...
  >
    children()
  </button>
}
