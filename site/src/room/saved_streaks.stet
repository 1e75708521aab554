// Reads the streaks' save, and keeps what it can of one that's damaged.
import json { Node }
import ./lessons { Drill }
import ./streaks { Streak, Streaks }
import ../shared/salvage { entries, read_if_undamaged, readable, tolerant }

// This is optional to suit a slot, but any text gives some streaks.
pub fn read(text: Str) -> Streaks? {
  claim result is some(found)
    and (found.was_damaged or read_if_undamaged<Streaks>(text) is not none)

  read_if_undamaged<Streaks>(text) else salvage_streaks(text)
}

fn salvage_streaks(text: Str) -> Streaks {
  save = json.parse_with(text, tolerant) catch _ { return Streaks.salvaged([]) }
  Streaks.salvaged(
    entries(save.at("streaks"), node => readable<Drill>(node), node => streak_in(node))
  )
}

fn streak_in(node: Node) -> Streak? { Streak.of(try readable<Int>(node)) }
