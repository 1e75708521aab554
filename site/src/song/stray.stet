// A click that closes a dialog may uncover Hint or Written clues, and repeating it mustn't cost a
// star. No Close is ever over those, but a song, an answer or the space beside a dialog can be.

// A finger doesn't come down on the very same pixel twice.
const slack_pixels = 12.0

var last_in_dialog: PointerEvent? = none
var presses_since = 0

pub fn note_press_in_dialog(press: PointerEvent) {
  @last_in_dialog = press
  @presses_since = 0
}

pub fn note_press_on_page() { @presses_since += 1 }

// Whether this is the first click since a dialog's last, and at the same spot.
pub fn is_stray(click: PointerEvent) -> Bool {
  @presses_since == 1
    and @last_in_dialog is some(last)
    and (click.client_x - last.client_x).abs() <= slack_pixels
    and (click.client_y - last.client_y).abs() <= slack_pixels
}
