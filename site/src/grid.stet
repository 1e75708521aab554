// The ledges of icicles.
import ./clues { Spot }
import ./game
import ./icicle { Icicle }
import ./playback

pub view Grid() {
  <div
    class="grid"
    role="group"
    aria-label="Icicles"
    style.--rows={game.clues.rows()}
    style.--columns={game.clues.columns()}
  >
    for row in 0..game.clues.rows() {
      <div class="ledge">
        for column in 0..game.clues.columns() { <Cell spot={Spot { row, column }}/> }
      </div>
    }
  </div>
}

fn describe(spot: Spot) -> Text {
  note = game.board.note_at(spot).map(sung => sung.name) else "silent"
  var words = "Row {spot.row + 1}, column {spot.column + 1}: {note}"
  if game.board.is_starting_note(spot) { words += ", a starting note" }
  if game.board.is_doubled(spot) { words += ", twice in its row" }
  words
}

view Cell(spot: Spot) {
  live is_selected = game.selected == spot

  <div class="cell">
    <button
      id="icicle-{spot.row}-{spot.column}"
      class="plain icicle"
      class.doubled={game.board.is_doubled(spot)}
      aria-label={describe(spot)}
      aria-current={if @is_selected { "true" }}
      on.click={game.select(spot)}
    >
      <Icicle
        note={game.board.note_at(spot)}
        has_scarf={game.board.is_starting_note(spot)}
        is_singing={playback.singers.has(:icicle(spot))}
      />
    </button>
  </div>
}
