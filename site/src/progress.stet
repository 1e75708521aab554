// All that's kept between visits.
import json { Json }
import ./board { Board, Work }
import ./songbook { Song }

// A song is thawed by ear if that took no written clues and no hints.
pub type Award = thawed | by_ear

pub table Standing | label: Str {
  frozen           | "not begun"
  begun            | "begun"
  thawed           | "thawed"
  by_ear           | "thawed by ear"
}

pub data Attempt { work: Work = Work {}, had_help: Bool = false }

pub data Progress {
  last_song: Song = 1,
  shows_written: Bool = false,
  attempts: Map<Song, Attempt> = Map(),
  awards: Map<Song, Award> = Map(),
}

pub Award is Json
pub Attempt is Json
pub Progress is Json

pub fn Progress.attempt(self, song: Song) -> Attempt { @attempts.get(song) else Attempt {} }

pub fn Progress.standing(self, song: Song) -> Standing {
  match @awards.get(song) {
    some(:by_ear) => :by_ear
    some(:thawed) => :thawed
    none => if @attempt(song).work == Work {} { :frozen } else { :begun }
  }
}

pub fn Progress.note_help(edit self, song: Song) {
  @attempts.get_or_insert(song, Attempt {}).had_help = true
}

pub fn Progress.record(edit self, song: Song, board: Board) {
  // No award is ever taken away or lowered.
  claim every other, award in old @awards {
    @awards.get(other) == some(award) or @awards.get(other) == some(:by_ear)
  }

  had_help = @attempt(song).had_help or @shows_written
  @attempts[song] = Attempt { work: board.work, had_help }
  if board.is_thawed() and @awards.get(song) != some(:by_ear) {
    @awards[song] = if had_help { :thawed } else { :by_ear }
  }
}

// Begins a fresh attempt, in which earlier help doesn't count.
pub fn Progress.refreeze(edit self, song: Song) { _ = @attempts.swap_remove(song) }
