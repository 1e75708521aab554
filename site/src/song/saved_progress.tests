import random
import ./board { Board }
import ../shared/clues { Spot }
import ../shared/songbook { compose }
import ../testing/saves { junk }

// Song 1 is thawed by ear, and song 2 is thawed with written clues. Song 3 has had a hint, and has
// a mark of each kind.
fn played() -> Progress {
  var progress = Progress()
  progress.set_switch(2, Board { puzzle: compose(2) }, true)
  for song in 1..=2 {
    var board = Board { puzzle: compose(song) }
    for spot in board.clues().spots() {
      board.tune(spot, board.puzzle.answer[spot.row][spot.column])
    }

    progress.record(song, Work {}, board)
  }

  var board = Board { puzzle: compose(3) }
  board.tune(Spot { row: 0, column: 0 }, :mi)
  board.toggle_pencil(:slate(1), :do)
  board.cycle_step(Spot { row: 1, column: 1 })
  progress.record(3, Work {}, board)
  _ = progress.take_hint(3, board.puzzle)
  progress.open(3)
  progress
}

// Reads the save with the one place that says `intact` changed to `damaged`.
fn read_with(intact: Str, damaged: Str) -> Progress {
  text = json.encode(played())
  expect text.split_text(intact).list().size == 2
  progress = read(text.replace(intact, damaged)) else panic("any text gives some progress")
  expect progress.was_damaged
  progress
}

test "an undamaged save reads back as it was, with no damage" {
  expect read(json.encode(played())) == some(played()) and not played().was_damaged
}

test "junk for any value in a song's work blanks that work, and costs nothing else" {
  intact = played()
  song: Song = each(1..=3)
  work = json.encode(intact.attempt(song).work)
  value = each(`"row":0`, `"column":0`, `"mi"`, `"guessed_steps":[`)
  (before, after) = work.cut_text(value)
  spoiled = match value.cut(':') {
    (name, some("[")) => "{name}:[{each(junk)}{if song == 3 { "," } else { "" }}"
    (name, some(_)) => "{name}:[{each(junk)}]"
    (_, none) => each(junk)
  }

  found = read_with(work, "{before}{spoiled}{after else panic("each song has all four")}")
  expect found.attempt(song) == Attempt { ..intact.attempt(song), work: Work {} }
  for other in 1..=3 {
    expect other == song or found.attempt(other) == intact.attempt(other)
  }

  expect found.awards == intact.awards and found.last_song == 3
}

test "an award that can't be read, or is for no song, is left out" {
  bad = each(junk)
  found = read_with(`[1,"by_ear"]`, each("[1,{bad}]", "[{bad},\"by_ear\"]", bad))
  expect found.awards.keys() == [2] and found.standing(2) == :thawed
  expect found.attempts == played().attempts
}

test "an attempt that can't be read at all, or is for no song, leaves the rest" {
  intact = played()
  (attempt, bad) = (json.encode(intact.attempt(2)), each(junk))
  found = read_with("[2,{attempt}]", each("[2,{bad}]", "[{bad},{attempt}]", bad))
  expect found.attempt(2) == Attempt {} and found.awards == intact.awards
  expect found.attempt(1) == intact.attempt(1) and found.attempt(3) == intact.attempt(3)
}

test "a last song that doesn't exist is song 1" {
  found = read_with(`"last_song":3`, "\"last_song\":{each(junk + ["0", "37"])}")
  expect found.last_song == 1
  expect found.attempts == played().attempts and found.awards == played().awards
}

test "a list that's lost altogether leaves the other one" {
  intact = played()
  expect read_with(json.encode(intact.awards), each(junk)).attempts == intact.attempts
  expect read_with(json.encode(intact.attempts), "7").awards == intact.awards
  expect read_with(`"awards"`, `"awrds"`).attempts == intact.attempts
}

test "a name that no save has is reported, and costs nothing" {
  (attempt, name) = (json.encode(played().attempt(1)), each(`"work"`, `"tuned"`))
  found = read_with(attempt, attempt.replace(name, "\"tempo\":3,{name}"))
  expect found.attempts == played().attempts and found.awards == played().awards
}

test "a record of help that can't be read leaves the work, and a switch that's on stands for it" {
  intact = played()
  song: Song = each(1..=3)
  attempt = json.encode(intact.attempt(song))
  found = read_with(attempt, attempt.replace(`"had_help":`, `"had_help":"yes","was":`))
  expect found.attempt(song) == Attempt { ..intact.attempt(song), had_help: song == 2 }
}

test "a song that's listed twice keeps its first attempt and its best award" {
  found = read_with(`[3,{"work"`, `[1,{"work"`)
  expect found.attempt(1) == played().attempt(1)
  expect read_with(`[2,"thawed"]`, `[1,"thawed"],[2,"thawed"],[2,"by_ear"]`).awards.values()
    == [:by_ear, :by_ear]
}

test "a slip in a song's work that leaves it JSON never costs another song or an award" (
  seed: u16,
) {
  var rng = random.new(seed)
  intact = played()
  song: Song = rng.between(1, 3)
  work = json.encode(intact.attempt(song).work)
  for _ in 0..20 {
    at = rng.below(work.size)
    slipped = "{work[..at]}{["", "x", "7", "-", " "][rng.below(5)]}{work[at + 1..]}"
    _ = json.parse(slipped) catch _ { continue }
    found = read(json.encode(intact).replace(work, slipped)) else panic("there's always progress")
    for other in 1..=3 {
      expect other == song or found.attempt(other) == intact.attempt(other)
    }

    expect found.awards == intact.awards and found.had_help(song) == intact.had_help(song)
  }
}
