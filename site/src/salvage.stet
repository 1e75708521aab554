// Reads saved text, and keeps what it can of one that's damaged.
import json { Json, Node }
import ./board { Work }
import ./lessons { Drill }
import ./progress { Attempt, Award, Progress }
import ./songbook { Song }
import ./streaks { Streak, Streaks }

// Returns none if any part is damaged. That includes a name that a save doesn't have, which may be
// all that's left of one that it does.
fn read_sound<T: Json + Owned>(text: Str) -> T? {
  some(json.decode_strict<T>(text)) catch _ { none }
}

// A slot only keeps text aside if it could read none of it.
pub fn keep_damaged_text<T: Json + Owned>(key: Str) {
  text = Storage.get(:local, key) else return
  if read_sound<T>(text) is none { _ = Storage.set(:local, "{key}.unread", text) }
}

// This is optional to suit a slot, but any text gives some progress.
pub fn read(text: Str) -> Progress? {
  claim result is some(progress)
    and (progress.was_damaged or read_sound<Progress>(text) is not none)

  read_sound<Progress>(text) else salvage(text)
}

pub fn read_streaks(text: Str) -> Streaks? {
  claim result is some(found) and (found.was_damaged or read_sound<Streaks>(text) is not none)

  read_sound<Streaks>(text) else salvage_streaks(text)
}

// A name that's repeated, or a value that's too deep, spoils only the part that it's in.
const tolerant = json.Options { allow_duplicates: true, keep_deeper_raw: true }

fn salvage(text: Str) -> Progress {
  save = json.parse_with(text, tolerant) catch _ { return Progress.salvaged(none, [], []) }
  Progress.salvaged(
    song_in(save.at("last_song")),
    entries(save.at("attempts"), node => song_in(node), node => attempt_in(node)),
    entries(save.at("awards"), node => song_in(node), node => readable<Award>(node)),
  )
}

fn salvage_streaks(text: Str) -> Streaks {
  save = json.parse_with(text, tolerant) catch _ { return Streaks.salvaged([]) }
  Streaks.salvaged(
    entries(save.at("streaks"), node => readable<Drill>(node), node => streak_in(node))
  )
}

// A Map is saved as a list of pairs.
fn entries<K: Owned, T: Owned>(
  map: Node,
  read_key: fn(Node) -> K?,
  read_value: fn(Node) -> T?,
) -> List<(K, T)> {
  var found = List<(K, T)>()
  for pair in map.as_list() else json.no_items {
    key = read_key(pair.item(0)) else continue
    value = read_value(pair.item(1)) else continue
    found.push((key, value))
  }

  found
}

fn song_in(node: Node) -> Song? { Song.of(try readable<Int>(node)) }
fn streak_in(node: Node) -> Streak? { Streak.of(try readable<Int>(node)) }

fn attempt_in(node: Node) -> Attempt {
  work = readable<Work>(node.at("work"))
  shows_written = node.at("shows_written").as_bool() else false

  // If the record of help can't be read, a switch that's on still tells of some. But without the
  // work, it may have been turned on for nothing, in a grid that had thawed.
  had_help = node.at("had_help").as_bool() else (shows_written and work is not none)
  Attempt { work: work else Work {}, had_help, shows_written }
}

fn readable<T: Json + Owned>(node: Node) -> T? {
  some(node.decode<T>()) catch _ { none }
}
