// The small labels on the ledges. They hold what the player thinks each clue says, or, with written
// clues on, what it really says.
import icons { Icon }
import ./game
import ../shared/clues { Spot }
import ../shared/pictures { arrow_for }
import ../shared/playback
import ../shared/scale

// This hangs under a row's bell.
pub view Slate(row: Size) {
  live notes = if game.reveals_clues {
    game.clues.chords[row]
  } else {
    game.board.penciled_at(:slate(row))
  }

  live words = if @notes.is_empty() { "blank" } else { scale.names(@notes) }
  live owner = if game.reveals_clues { "The" } else { "Your guess at the" }

  <button
    id="slate-{row}"
    class="plain tag slate"
    aria-label="{@owner} chord of row {row + 1}: {@words}"
    aria-current={if game.is_selected(:slate(row)) { "true" }}
    disabled={game.reveals_clues}
    tabindex={if game.selected == :slate(row) { 0 } else { -1 }}
    on.click={game.select(:slate(row))}
  >
    if @notes.is_empty() { <Icon name={icons.pencil}/>"chord" }
    for note in @notes { <b data-note={note.name}>{note.name}</b> }
  </button>
}

// This sits between an icicle and the one above it, and glows while the bird whistles that step.
pub view StepTag(spot: Spot) {
  live step = if game.reveals_clues {
    some(game.clues.contours[spot.column][spot.row - 1])
  } else {
    game.board.guessed_step(spot)
  }

  live words = @step.map(known => known.name) else "blank"
  live owner = if game.reveals_clues { "The" } else { "Your guess at the" }

  <button
    id="step-{spot.row}-{spot.column}"
    class="plain tag step"
    class.whistled={playback.singers.has(:bird(spot))}
    aria-label="{@owner} step to {spot.words()}: {@words}"
    disabled={game.reveals_clues}
    tabindex="-1"
    on.click={game.cycle_step(spot)}
  >
    if @step is some(known) { <Icon name={arrow_for(known)}/><b>{known.name}</b> } else { "?" }
  </button>
}
