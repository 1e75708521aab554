// All that's kept between visits.
import json { Json }
import ./board { Board, Work, has_a_mark }
import ./hints { Hint }
import ../shared/puzzle { Puzzle }
import ../shared/scale { Note }
import ../shared/songbook { Song }

// A song is thawed by ear if that took no written clues and no hints.
pub type Award = thawed | by_ear

pub table Standing | label: Str {
  frozen           | "not begun"
  begun            | "begun"
  thawed           | "thawed"
  by_ear           | "thawed by ear"
}

// `saved_switch` is how the Written clues switch was left, which may no longer count. To know
// whether the switch is on, ask `Progress.is_switch_on`.
pub data Attempt { work: Work = Work {}, had_help: Bool = false, saved_switch: Bool = false }

// Help is put on record before it's shown, so the star's rule needn't know how a player came by it.
pub type Progress {
  pub readonly last_song: Song = 1,
  pub readonly attempts: Map<Song, Attempt> = Map(),
  pub readonly awards: Map<Song, Award> = Map(),
  // Part of a save couldn't be read, and the player hasn't yet dismissed the news.
  pub readonly was_damaged: Bool = false,
}
  // No award is ever taken away or lowered.
  claim every method {
    every song, award in old @awards { @awards.get(song) == some(award) or @has_star(song) }
  }
  // An attempt that had help never wins a star.
  claim every method {
    every song: Song {
      if (old self).had_help(song) or @had_help(song) {
        @has_star(song) == (old self).has_star(song)
      }
    }
  }
  // Only a fresh attempt forgets help.
  claim every method except [refreeze] {
    every song: Song {
      if (old self).had_help(song) { @had_help(song) }
    }
  }
  // Only asking for help puts it on record.
  claim every method except [take_hint, set_switch, note_help] {
    every song: Song {
      if @had_help(song) { (old self).had_help(song) }
    }
  }
  // Only a move or a fresh attempt changes a player's work.
  claim every method except [record, refreeze] {
    every song: Song {
      identical(@attempt(song).work, (old self).attempt(song).work)
    }
  }
  // The news of damage stays until it's dismissed.
  claim every method except [dismiss_damage] { @was_damaged == old @was_damaged }

pub Award is Json
pub Attempt is Json { saved_switch as "shows_written" }

// Earlier releases had one switch for the written clues of every song.
pub Progress is Json { removed = ["shows_written"] }

pub fn Progress.new() -> Progress { Progress {} }

// Puts together the parts of a damaged save that could be read, which may list a song twice.
pub fn Progress.salvaged(
  last_song: Song?,
  attempts: [(Song, Attempt)],
  awards: [(Song, Award)],
) -> Progress {
  claim result.was_damaged and result.last_song == (last_song else 1)
  claim every song: Song {
    first = attempts.first_where(entry => entry.0 == song)
    identical(result.attempt(song), first?.1 else Attempt {})
  }

  claim every song: Song {
    result.has_star(song) == awards.has((song, :by_ear))
      and result.awards.has(song) == (awards.has((song, :by_ear)) or awards.has((song, :thawed)))
  }

  var kept = Progress { last_song: last_song else 1, was_damaged: true }
  for (song, attempt) in attempts {
    if not kept.attempts.has(song) { kept.attempts[song] = attempt }
  }

  for (song, award) in awards {
    if kept.awards.get(song) != some(:by_ear) { kept.awards[song] = award }
  }

  kept
}

pub fn Progress.attempt(self, song: Song) -> Attempt { @attempts.get(song) else Attempt {} }
pub fn Progress.had_help(self, song: Song) -> Bool { @attempt(song).had_help }

spec fn Progress.has_star(self, song: Song) -> Bool { @awards.get(song) == some(:by_ear) }

spec fn differs_only_in(song: Song, before: Progress, after: Progress) -> Bool {
  every other: Song {
    other == song
      or (identical(before.attempt(other), after.attempt(other))
        and before.awards.get(other) == after.awards.get(other))
  }
}

// Composing is slow, so here and below the caller passes the song's puzzle.
pub fn Progress.board(self, song: Song, puzzle: Puzzle) -> Board {
  Board { puzzle, work: @attempt(song).work }
}

pub fn Progress.standing(self, song: Song) -> Standing {
  claim (result == :by_ear) == @has_star(song)
  claim (result == :thawed) == (@awards.get(song) == some(:thawed))
  claim (result == :begun) == (not @awards.has(song) and has_a_mark(@attempt(song).work))

  match @awards.get(song) {
    some(:by_ear) => :by_ear
    some(:thawed) => :thawed
    none => if @attempt(song).work.is_blank() { :frozen } else { :begun }
  }
}

pub fn Progress.open(edit self, song: Song) {
  claim identical(self, Progress { ..old self, last_song: song })

  @last_song = song
}

pub fn Progress.dismiss_damage(edit self) {
  claim identical(self, Progress { ..old self, was_damaged: false })

  @was_damaged = false
}

// Whether a song's Written clues switch is on. It costs nothing on a thawed grid, so it's off again
// if damage to the save has frozen that grid.
pub fn Progress.is_switch_on(self, song: Song, puzzle: Puzzle) -> Bool {
  @attempt(song).saved_switch and (@had_help(song) or @board(song, puzzle).is_thawed())
}

// A song's attempt, with its switch as the player sees it. Help and moves start from this, since a
// saved switch that doesn't count would otherwise come on at a hint or a thaw.
fn Progress.attempt_as_seen(self, song: Song, puzzle: Puzzle) -> Attempt {
  Attempt { ..@attempt(song), saved_switch: @is_switch_on(song, puzzle) }
}

// Sets the switch of a song whose board a tab has `seen`. If that had thawed, the press has to cost
// nothing, so it's dropped if another tab has frozen the song again.
pub fn Progress.set_switch(edit self, song: Song, seen: Board, is_on: Bool) {
  spec is_frozen = not (old self).board(song, seen.puzzle).is_thawed()
  claim if is_frozen and seen.is_thawed() {
    identical(self, old self)
  } else {
    @is_switch_on(song, seen.puzzle) == is_on
  }

  claim @had_help(song)
    == ((old self).had_help(song) or (is_on and is_frozen and not seen.is_thawed()))
  claim differs_only_in(song, old self, self)

  if not @board(song, seen.puzzle).is_thawed() {
    if seen.is_thawed() { return }
    if is_on { @note_help(song, seen.puzzle) }
  }

  @attempts.get_or_insert(song, Attempt {}).saved_switch = is_on
}

// Whether a song's clues may be drawn in writing. Once it has thawed, they have nothing to hide.
pub fn Progress.reveals_clues(self, song: Song, puzzle: Puzzle) -> Bool {
  claim if result { @had_help(song) or @board(song, puzzle).is_thawed() }
  claim result == (@is_switch_on(song, puzzle) or @board(song, puzzle).is_thawed())

  @is_switch_on(song, puzzle) or @board(song, puzzle).is_thawed()
}

// The chords of a song that the practice room may name, which are all of them or none. A song keeps
// its award when it's frozen again, but its chords are then clues once more.
pub fn Progress.chords_to_practice(self, song: Song, puzzle: Puzzle) -> List<List<Note>> {
  spec is_thawed = @board(song, puzzle).is_thawed()
  claim if @standing(song) is :thawed | :by_ear and (is_thawed or @is_switch_on(song, puzzle)) {
    result == puzzle.clues.chords
  } else {
    result.is_empty()
  }

  // Practice spells out no chord in an attempt that could still win the star.
  claim result.is_empty() or is_thawed or @had_help(song)

  if @awards.has(song) and @reveals_clues(song, puzzle) { puzzle.clues.chords } else { [] }
}

pub fn Progress.take_hint(edit self, song: Song, puzzle: Puzzle) -> Hint? {
  claim if result is none { identical(self, old self) } else { @had_help(song) }
  claim @is_switch_on(song, puzzle) == (old self).is_switch_on(song, puzzle)
  claim differs_only_in(song, old self, self)

  hint = try hints.hint_for(@board(song, puzzle))
  @note_help(song, puzzle)
  hint
}

fn Progress.note_help(edit self, song: Song, puzzle: Puzzle) {
  @attempts[song] = Attempt { ..@attempt_as_seen(song, puzzle), had_help: true }
}

// Saves a move that turned the work that a tab had `seen` into `board`. A thawed grid is left
// alone, and so is work that the tab hasn't heard of, which the move would erase.
pub fn Progress.record(edit self, song: Song, seen: Work, board: Board) {
  spec was_thawed = (old self).board(song, board.puzzle).is_thawed()
  spec is_saved = (old self).attempt(song).work == seen and not was_thawed
  spec thaws = is_saved and board.is_thawed()
  spec is_unaided = not (old self).had_help(song)
  claim if is_saved {
    identical(@attempt(song).work, board.work)
  } else {
    identical(self, old self)
  }

  claim @awards.has(song) == ((old @awards).has(song) or thaws)
  claim @has_star(song) == ((old self).has_star(song) or (thaws and is_unaided))
  claim @is_switch_on(song, board.puzzle) == (old self).is_switch_on(song, board.puzzle)
  claim differs_only_in(song, old self, self)

  if @attempt(song).work != seen or @board(song, board.puzzle).is_thawed() { return }
  @attempts[song] = Attempt { ..@attempt_as_seen(song, board.puzzle), work: board.work }
  if board.is_thawed() and @awards.get(song) != some(:by_ear) {
    @awards[song] = if @had_help(song) { :thawed } else { :by_ear }
  }
}

// Begins a fresh attempt at a thawed song, in which earlier help doesn't count.
pub fn Progress.refreeze(edit self, song: Song, puzzle: Puzzle) {
  claim if (old self).board(song, puzzle).is_thawed() {
    @attempt(song) == Attempt {}
  } else {
    identical(self, old self)
  }

  claim differs_only_in(song, old self, self)

  if @board(song, puzzle).is_thawed() { _ = @attempts.swap_remove(song) }
}
