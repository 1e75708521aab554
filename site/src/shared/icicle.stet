// The drawing of one icicle. As with real chimes, a lower note is a longer one.
import ./scale { Note }

fn length_of(note: Note?) -> Int {
  if note is some(sung) { 102 - 5 * Int(sung) } else { 90 }
}

// From the top right corner down to the tip, with a small spike beside the main one.
fn right_edge(length: Int) -> Text { "H 67 L 62 24 L 58 12 C 57 34 48 50 35 {length}" }

fn outline(length: Int) -> Text { "M 3 0 {right_edge(length)} C 22 50 13 34 12 9 L 8 17 Z" }

fn shaded_side(length: Int) -> Text { "M 50 0 {right_edge(length)} C 41 60 50 34 50 0 Z" }

// A starting note wears a scarf.
pub view Icicle(
  note: Note?,
  has_scarf: Bool = false,
  is_singing: Bool = false,
  is_dripping: Bool = false,
) {
  live length = length_of(note)

  <svg
    viewBox="0 0 70 102"
    preserveAspectRatio="xMidYMin"
    aria-hidden="true"
    data-note={note.map(sung => sung.name)}
    class.silent={note is none}
    class.singing={is_singing}
  >
    <path class="ice" d={outline(@length)}/>
    <path class="shade" d={shaded_side(@length)}/>
    <path class="glint" d="M 17 8 Q 17.5 16 19.5 23"/>
    <Face is_awake={note is not none} is_singing={is_singing}/>
    if is_dripping {
      <path class="drip" d="M 35 {@length - 3} l 2.8 6 a 3.1 3.1 0 1 1 -5.6 0 Z"/>
    }
    if has_scarf { <Scarf/> }
    if note is some(sung) { <text x="35" y="53">{sung.name}</text> }
  </svg>
}

view Face(is_awake: Bool, is_singing: Bool) {
  if not is_awake {
    <path class="line" d="M 23 20 q 3.5 3.5 7 0 M 40 20 q 3.5 3.5 7 0 M 33 28 h 4"/>
  } else if is_singing {
    <path class="line" d="M 23 19 q 3.5 -4.5 7 0 M 40 19 q 3.5 -4.5 7 0"/>
    <ellipse class="feature" cx="35" cy="25.5" rx="3.4" ry="4.4"/>
  } else {
    <circle class="feature" cx="27" cy="18.5" r="2.3"/>
    <circle class="feature" cx="43" cy="18.5" r="2.3"/>
    <path class="line" d="M 31.5 24 q 3.5 3.6 7 0"/>
  }
}

view Scarf() {
  <path class="scarf" d="M 16 32 l -8 15 l 7 4 l 7 -16 Z"/>
  <path class="scarf" d="M 15 28 Q 35 34 55 28 L 53 34.5 Q 35 40.5 17 34.5 Z"/>
  <path
    class="stripes"
    d="M 24 30.5 v 5.5 M 31.5 31.5 v 5.5 M 39 31.5 v 5.5 M 46.5 30.5 v 5.5 M 10 44 l 6.3 3.4"
  />
}
