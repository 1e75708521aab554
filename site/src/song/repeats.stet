// The guard against a repeated click. A click that closes a dialog may uncover Hint or Written
// clues, and repeating it mustn't cost a star. No Close is ever over those, but a song, an answer
// or the space beside a dialog can be.
//
// A dialog doesn't say which press closed it, so the guard remembers the last press of any kind in
// one, and takes the next press on the page for a repeat if it's at the same spot. README.md lists
// the two cases where that drops a press that was meant.

// A finger doesn't come down on the very same pixel twice.
const slack_pixels = 12.0

type Press = in_dialog(PointerEvent) | first_on_page(after: PointerEvent) | other

// A press is noted at its pointerup, which a browser sends before the click. So while a click is
// being handled, this is already that click's own press.
var latest = Press.other

// All of the dialogs go in this, which is only there to hear their presses as they bubble up.
pub view Dialogs(children: view()) {
  <div on.pointerup={@latest = :in_dialog(event)}>children()</div>
}

// All that can be pressed beneath the dialogs goes in this, so that every press there is noted.
// It has no box of its own, which leaves its children in the page's grid.
pub view BeneathDialogs(children: view()) {
  <div style.display="contents" on.pointerup={note_press_on_page()}>children()</div>
}

fn note_press_on_page() {
  @latest = if @latest is :in_dialog(press) { :first_on_page(press) } else { :other }
}

// A control that costs a star asks this of its click, and does nothing if it's true.
pub fn is_repeat(click: PointerEvent) -> Bool {
  @latest is :first_on_page(after)
    and (click.client_x - after.client_x).abs() <= slack_pixels
    and (click.client_y - after.client_y).abs() <= slack_pixels
}
