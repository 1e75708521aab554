// The five notes that an icicle can sing, and the ways that a melody can move between them.
import json { Json }

// The major pentatonic scale, from low to high. A pitch is in cents above do, 100 to a semitone.
pub table Note | cents: Int {
  do           | 0
  re           | 200
  mi           | 400
  sol          | 700
  la           | 900
}

pub Note is Json

// As in "do, mi and la".
pub fn names(notes: [Note], last_joiner: Str = "and") -> Text {
  [.., _, last] = notes else return notes.map(note => note.name).join("")
  others = notes[..notes.size - 1].map(note => note.name).join(", ")
  "{others} {last_joiner} {last.name}"
}

expect names([:mi]) == "mi"
expect names([:do, :mi, :la]) == "do, mi and la"
expect names([:re, :sol], last_joiner: "or") == "re or sol"

pub type Step = higher | lower | same

pub Step is Json

pub fn step_between(from: Note, to: Note) -> Step {
  claim (result == :higher) == (to.cents > from.cents)
  claim (result == :lower) == (to.cents < from.cents)
  claim (result == :same) == (to == from)

  if to == from { :same } else if Int(to) > Int(from) { :higher } else { :lower }
}

expect step_between(:sol, :la) == :higher
expect step_between(:la, :do) == :lower
expect step_between(:mi, :mi) == :same
