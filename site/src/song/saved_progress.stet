// Reads the songs' save, and keeps what it can of one that's damaged.
import json { Node }
import ./board { Work }
import ./progress { Attempt, Award, Progress }
import ../shared/salvage { entries, read_if_undamaged, readable, tolerant }
import ../shared/songbook { Song }

// This is optional to suit a slot, but any text gives some progress.
pub fn read(text: Str) -> Progress? {
  claim result is some(progress)
    and (progress.was_damaged or read_if_undamaged<Progress>(text) is not none)

  read_if_undamaged<Progress>(text) else salvage_progress(text)
}

fn salvage_progress(text: Str) -> Progress {
  save = json.parse_with(text, tolerant) catch _ { return Progress.salvaged(none, [], []) }
  Progress.salvaged(
    song_in(save.at("last_song")),
    entries(save.at("attempts"), node => song_in(node), node => attempt_in(node)),
    entries(save.at("awards"), node => song_in(node), node => readable<Award>(node)),
  )
}

fn song_in(node: Node) -> Song? { Song.of(try readable<Int>(node)) }

fn attempt_in(node: Node) -> Attempt {
  work = readable<Work>(node.at("work"))
  saved_switch = node.at("shows_written").as_bool() else false

  // If the record of help can't be read, a switch that's on still tells of some. But without the
  // work, it may have been turned on for nothing, in a grid that had thawed.
  had_help = node.at("had_help").as_bool() else (saved_switch and work is not none)
  Attempt { work: work else Work {}, had_help, saved_switch }
}
