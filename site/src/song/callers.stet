// The bells and the birds, which give a song's clues.
import ./game
import ../shared/pictures { BellPicture, BirdPicture, Caller }
import ../shared/playback

fn warning(is_unmatched: Bool) -> Text {
  if is_unmatched { ", which you don't match yet" } else { "" }
}

pub view Bell(row: Size) {
  live is_unmatched = game.board.is_row_unmatched(row)

  <Caller
    class="bell"
    is_calling={playback.singers.has(:bell(row))}
    class.unmatched={@is_unmatched}
    aria-label="Ring the chord of row {row + 1}{warning(@is_unmatched)}"
    on.click={game.ring_chord(row)}
  >
    <BellPicture/>
  </Caller>
}

pub view Bird(column: Size) {
  live is_unmatched = game.board.is_column_unmatched(column)

  <Caller
    class="bird"
    is_calling={playback.singers.any(singer => singer is :bird(spot) and spot.column == column)}
    class.unmatched={@is_unmatched}
    aria-label="Whistle the steps of column {column + 1}{warning(@is_unmatched)}"
    on.click={game.whistle(column)}
  >
    <BirdPicture/>
  </Caller>
}
