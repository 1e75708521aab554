// How well the player knows each sound, and so how often it's asked.
import json { Json }
import ./lessons { Drill }
import ./round { Verdict }
import ./topic { Topic }

// A sound is known once it has had this many right answers running.
pub const known = 3

pub type Streak = Int where 0 <= it <= known

pub type Streaks {
  pub readonly streaks: Map<Drill, Streak> = Map(),
  // Part of a save couldn't be read, and the player hasn't yet dismissed the news.
  pub readonly was_damaged: Bool = false,
}
  // Only an answer or "Forget my practice" changes a streak.
  claim every method except [record, forget] { identical(@streaks, old @streaks) }
  // The news of damage stays until it's dismissed.
  claim every method except [dismiss_damage] { @was_damaged == old @was_damaged }

pub Streaks is Json

pub fn Streaks.new() -> Streaks { Streaks {} }

// Puts together the streaks of a damaged save that could be read, which may list a sound twice.
pub fn Streaks.salvaged(found: [(Drill, Streak)]) -> Streaks {
  claim result.was_damaged
  claim every drill: Drill {
    result.get(drill) == (found.first_where(entry => entry.0 == drill)?.1 else 0)
  }

  var kept = Streaks { was_damaged: true }
  for (drill, streak) in found {
    if not kept.streaks.has(drill) { kept.streaks[drill] = streak }
  }

  kept
}

pub fn Streaks.dismiss_damage(edit self) { @was_damaged = false }

pub fn Streaks.get(self, drill: Drill) -> Streak { @streaks.get(drill) else 0 }

pub fn Streaks.record(edit self, verdict: Verdict) {
  spec before = (old self).get(verdict.asked)
  claim @get(verdict.asked)
    == if not verdict.is_right() { 0 } else if before == 3 { 3 } else { before + 1 }
  claim every other: Drill {
    other == verdict.asked or @get(other) == (old self).get(other)
  }

  @streaks[verdict.asked] = if verdict.is_right() { min(@get(verdict.asked) + 1, known) } else { 0 }
}

pub fn Streaks.forget(edit self) {
  claim every drill: Drill { @get(drill) == 0 }

  @streaks = Map()
}

// As in "3 of 10 known".
pub fn Streaks.tally(self, topic: Topic) -> Text {
  drills = topic.drills()
  "{drills.count(drill => @get(drill) == known)} of {drills.size} known"
}

table weight(streak: Streak) -> Size {
  0 => 8
  1 => 6
  2 => 4
  3 => 1
}

// A question is one of these tickets, drawn at random. Weak sounds have the most.
pub fn Streaks.tickets(self, topic: Topic) -> List<Drill> {
  claim every drill: Drill {
    result.count(ticket => ticket == drill)
      == if topic.has(drill) { [8, 6, 4, 1][@get(drill)] } else { 0 }
  }

  // No sound is ever ruled out, however well it's known.
  claim every drill: Drill { result.has(drill) == topic.has(drill) }

  var tickets = List<Drill>()
  for at, drill in Drill.all {
    invariant every other: Drill {
      tickets.count(ticket => ticket == other)
        == if Int(other) < at and topic.has(other) { weight(@get(other)) } else { 0 }
    }

    if topic.has(drill) { tickets.grow_by(weight(@get(drill)), drill) }
  }

  tickets
}
