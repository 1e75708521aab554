import random
import ./scale { Note }
import ../testing/solver { all_answers }

fn puzzle_for(answer: Grid) -> Puzzle { Puzzle(answer, Clues.of(answer).spots()) }

test "no starting note is supplied when the chords and steps are enough" {
  expect puzzle_for([[:do, :mi], [:sol, :re]]).clues.starting_notes.is_empty()
}

test "rows that say nothing about each other get a starting note each" {
  starts = puzzle_for([[:do, :re], [:sol, :la]]).clues.starting_notes
  expect starts.size == 2
  expect starts.get(Spot { row: 0, column: 1 }) == some(:re)
  expect starts.get(Spot { row: 1, column: 1 }) == some(:la)
}

test "trying every order finds just the answer" (seed: u16) {
  var rng = random.new(seed)
  columns = rng.between(1, 4)
  answer = List.filled_by(rng.between(1, 4), _ => rng.sample(Note.all, columns))
  expect all_answers(puzzle_for(answer).clues) == [answer]
}
