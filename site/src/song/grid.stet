// The ledges of icicles, with a bell for each row and a bird for each column.
import icons { Icon }
import ./callers { Bell, Bird }
import ./game
import ./tags { Slate, StepTag }
import ../shared/clues { Spot }
import ../shared/icicle { Icicle }
import ../shared/playback
import ../shared/scale { Note }

pub view Grid() {
  // A hint may choose an icicle that's off the screen, or the player may scroll away between
  // presses.
  task follow_hint {
    restart on game.hint, game.hint_presses

    if game.hint is some(hint) {
      Window.scroll_into_view("icicle-{hint.spot.row}-{hint.spot.column}")
    }
  }

  <div
    class="grid"
    role="group"
    aria-label="Icicles"
    style.--rows={game.clues.rows()}
    style.--columns={game.clues.columns()}
  >
    <div class="birds">
      for column in 0..game.clues.columns() { <Bird column={column}/> }
    </div>
    for row in 0..game.clues.rows() { <Row row={row}/> }
    <div class="echoes">
      for column in 0..game.clues.columns() {
        <Echo
          label="Hear your column {column + 1}"
          notes={game.board.column_notes(column)}
          on.press={game.rehearse_column(column)}
        />
      }
    </div>
  </div>
}

view Row(row: Size) {
  <div class="ledge">
    <div class="chord"><Bell row={row}/><Slate row={row}/></div>
    for column in 0..game.clues.columns() { <Cell spot={Spot { row, column }}/> }
    <Echo
      label="Hear your row {row + 1}"
      notes={game.board.row_notes(row)}
      on.press={game.rehearse_row(row)}
    />
  </div>
}

// Plays the player's own notes in a row or a column, once there are any.
view Echo(label: Str, notes: List<Note?>, on.press) {
  <button
    class="plain echo"
    aria-label={label}
    data-tip={label}
    disabled={notes.all(note => note is none)}
    on.click={on.press()}
  >
    <Icon name={icons.ear}/>
  </button>
}

fn describe(spot: Spot) -> Text {
  note = game.board.note_at(spot).map(sung => sung.name) else "silent"
  var words = "Row {spot.row + 1}, column {spot.column + 1}: {note}"
  if game.board.is_starting_note(spot) { words += ", a starting note" }
  if game.board.is_doubled(spot) { words += ", twice in its row" }
  penciled = game.board.penciled_at(:icicle(spot))
  if not penciled.is_empty() { words += ", penciled {scale.names(penciled)}" }
  words
}

view Cell(spot: Spot) {
  live is_selected = game.is_selected(:icicle(spot))

  // The delays are scattered, so that the icicles don't drip in step.
  live drip_delay = (spot.row * 1700 + spot.column * 1100) % 2900

  <div class="cell" style.--drip-delay="{@drip_delay}ms">
    if spot.row > 0 { <StepTag spot={spot}/> }
    <button
      id="icicle-{spot.row}-{spot.column}"
      class="plain icicle"
      class.doubled={game.board.is_doubled(spot)}
      aria-label={describe(spot)}
      aria-current={if @is_selected { "true" }}
      tabindex={if game.selected == :icicle(spot) { 0 } else { -1 }}
      on.click={game.select(:icicle(spot))}
    >
      <Icicle
        note={game.board.note_at(spot)}
        has_scarf={game.board.is_starting_note(spot)}
        is_dripping={game.is_thawed}
        is_singing={playback.singers.has(:icicle(spot))}
      />
      if not game.is_thawed { <PencilMarks spot={spot}/> }
    </button>
  </div>
}

view PencilMarks(spot: Spot) {
  <span class="ladder">
    for note in game.board.penciled_at(:icicle(spot)) {
      <span data-note={note.name} style.--rank={Int(note)}>{note.name}</span>
    }
  </span>
}
