// One short message that says what to do next, or what's wrong.
import ./game

pub view Coach() {
  live (tone, words) = advice()

  <p id="coach" class="tone-{@tone.name}" role="status">{@words}</p>
}

type Tone = calm | hint | trouble | joy

fn advice() -> (Tone, Text) {
  if game.is_thawed { return (:joy, congratulation()) }
  if game.hint is some(hint) {
    if game.hint_presses > 1 { return (:hint, hint.explanation) }
    return (:hint, "{hint.nudge} Press Hint again for the answer.")
  }

  if game.board.is_full() { return (:trouble, trouble()) }
  (:calm, instruction())
}

fn congratulation() -> Text {
  // A damaged save may have lost the star.
  if game.attempt.had_help or game.progress_made.standing(game.song) != :by_ear {
    "It thaws! Listen to your rows, and then your columns."
  } else {
    "It thaws, and you did it all by ear! That's a star in your songbook."
  }
}

fn trouble() -> Text {
  count = game.board.unmatched_count()
  if count == 1 {
    "Nearly! One clue doesn't match yet. Play the marked one, and then compare it with your own notes."
  } else {
    "Not yet: {count} clues don't match. Play a marked one, and then compare it with your own notes."
  }
}

fn instruction() -> Text {
  match (game.mode, game.selected) {
    (:listen, _) =>
      "Ring a bell, and then try each note against its chord. Nothing in the grid will change."
    (_, :slate(row)) =>
      "Pencil in the {game.clues.columns()} notes that you hear in row {row + 1}'s chord."
    (_, :icicle(spot)) if game.board.is_starting_note(spot) =>
      "An icicle in a scarf is a starting note, and is already in tune. Choose another one."
    (:pencil, _) =>
      "Pencil in the notes that this icicle might sing. Press one again to rub it out."
    (:tune, _) => "Ring a bell to hear which notes its row has. Ask a bird if its column goes higher or lower. Then tune each icicle."
  }
}
