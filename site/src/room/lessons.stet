// The practice room's five lessons, and the sounds that each one teaches.
import json { Json }
import ../shared/scale { Note, Step }
import ../shared/score { Score }
import ../shared/songbook { Choir }

pub table Lesson | label: Str          | picks_needed: Size {
  notes          | "Notes"             | 1
  whistles       | "Whistles"          | 1
  two_notes      | "Two-note chords"   | 2
  three_notes    | "Three-note chords" | 3
  four_notes     | "Four-note chords"  | 4
}

// What a player can press to answer.
pub type Choice = note(Note) | whistle(Step)

// One sound to learn. Streaks are saved under these names.
pub table Drill | lesson: Lesson | answer: List<Choice> {
  do            | :notes         | [:note(:do)]
  re            | :notes         | [:note(:re)]
  mi            | :notes         | [:note(:mi)]
  sol           | :notes         | [:note(:sol)]
  la            | :notes         | [:note(:la)]
  higher        | :whistles      | [:whistle(:higher)]
  lower         | :whistles      | [:whistle(:lower)]
  same          | :whistles      | [:whistle(:same)]
  do_re         | :two_notes     | [:note(:do), :note(:re)]
  do_mi         | :two_notes     | [:note(:do), :note(:mi)]
  do_sol        | :two_notes     | [:note(:do), :note(:sol)]
  do_la         | :two_notes     | [:note(:do), :note(:la)]
  re_mi         | :two_notes     | [:note(:re), :note(:mi)]
  re_sol        | :two_notes     | [:note(:re), :note(:sol)]
  re_la         | :two_notes     | [:note(:re), :note(:la)]
  mi_sol        | :two_notes     | [:note(:mi), :note(:sol)]
  mi_la         | :two_notes     | [:note(:mi), :note(:la)]
  sol_la        | :two_notes     | [:note(:sol), :note(:la)]
  do_re_mi      | :three_notes   | [:note(:do), :note(:re), :note(:mi)]
  do_re_sol     | :three_notes   | [:note(:do), :note(:re), :note(:sol)]
  do_re_la      | :three_notes   | [:note(:do), :note(:re), :note(:la)]
  do_mi_sol     | :three_notes   | [:note(:do), :note(:mi), :note(:sol)]
  do_mi_la      | :three_notes   | [:note(:do), :note(:mi), :note(:la)]
  do_sol_la     | :three_notes   | [:note(:do), :note(:sol), :note(:la)]
  re_mi_sol     | :three_notes   | [:note(:re), :note(:mi), :note(:sol)]
  re_mi_la      | :three_notes   | [:note(:re), :note(:mi), :note(:la)]
  re_sol_la     | :three_notes   | [:note(:re), :note(:sol), :note(:la)]
  mi_sol_la     | :three_notes   | [:note(:mi), :note(:sol), :note(:la)]
  do_re_mi_sol  | :four_notes    | [:note(:do), :note(:re), :note(:mi), :note(:sol)]
  do_re_mi_la   | :four_notes    | [:note(:do), :note(:re), :note(:mi), :note(:la)]
  do_re_sol_la  | :four_notes    | [:note(:do), :note(:re), :note(:sol), :note(:la)]
  do_mi_sol_la  | :four_notes    | [:note(:do), :note(:mi), :note(:sol), :note(:la)]
  re_mi_sol_la  | :four_notes    | [:note(:re), :note(:mi), :note(:sol), :note(:la)]
}

pub Drill is Json

pub fn Lesson.has_chords(self) -> Bool { @picks_needed > 1 }

pub fn Lesson.drills(self) -> List<Drill> { Drill.all.filter(drill => drill.lesson == self) }

// These are in the order of their keys.
pub fn Lesson.choices(self) -> List<Choice> {
  if self == :whistles {
    Step.all.map(step => :whistle(step))
  } else {
    Note.all.map(note => :note(note))
  }
}

pub fn for_choir(choir: Choir) -> Lesson {
  claim result.picks_needed == choir.columns

  match choir {
    :duet => :two_notes
    :trio => :three_notes
    :quartet | :chorale => :four_notes
  }
}

pub fn notes_in(choices: [Choice]) -> List<Note> {
  choices.filter_map(choice => if choice is :note(note) { some(note) } else { none })
}

// As in "lower", or "do, mi and sol".
pub fn names(choices: [Choice]) -> Text {
  if choices is [:whistle(step)] { step.name } else { scale.names(notes_in(choices)) }
}

// The sound of an answer, right or wrong. Only the teacher is shown making it.
pub fn score_for(answer: [Choice]) -> Score {
  claim result.size == 1 and result[0].singers == [:teacher]

  match answer {
    [:whistle(step)] => [score.whistle(step, :teacher)]
    [:note(note)] => [score.solo(note, :teacher)]
    else => [score.chord(notes_in(answer), :teacher)]
  }
}

pub fn one_at_a_time(drill: Drill) -> Score {
  notes_in(drill.answer).map(note => score.solo(note, :bar(note)))
}

// A lesson's questions all light the same singer for the same time, and no two sound alike.
pub proof fn only_the_sound_differs(a: Drill, b: Drill) {
  require a.lesson == b.lesson

  spec one = score_for(a.answer)[0]
  spec other = score_for(b.answer)[0]
  claim one.singers == other.singers and one.length == other.length
  claim (one.sounds == other.sounds) == (a == b)
}
