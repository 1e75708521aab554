import ../shared/scale { Note }

fn asking(first: Drill) -> Round { Round(:lesson(first.lesson), first) }

fn press_notes(edit round: Round, notes: [Note]) {
  for note in notes { round.press(:note(note)) }
}

fn checked(edit round: Round) -> Verdict { round.check() else panic("it can't be checked") }

test "a chord takes just as many picks as it has notes, and a wrong one has missed and extra notes" {
  var round = asking(:do_mi_sol)
  press_notes(edit round, [:mi, :do])
  expect round.check() is none
  press_notes(edit round, [:la, :re])
  expect round.check() is none
  press_notes(edit round, [:re])
  verdict = checked(edit round)
  expect not verdict.is_right() and verdict.asked == :do_mi_sol
  expect verdict.missed() == [:note(:sol)] and verdict.extra() == [:note(:la)]
}

test "in Notes and Whistles, a new pick replaces the old, and a second press unpicks it" {
  var round = asking(each(Drill.la, :same))
  choices = round.lesson().choices()
  round.press(choices[0])
  round.press(choices[1])
  expect round.picks == [choices[1]] and round.can_check()
  round.press(choices[1])
  expect round.picks == [] and not round.can_check()
}

test "each sound is right for its own answer, picked in any order, and for no other" {
  asked = each(Drill.all)
  for given in asked.lesson.drills() {
    var round = asking(asked)
    for choice in given.answer.reversed() { round.press(choice) }

    expect checked(edit round).is_right() == (given == asked)
  }
}

test "a checked answer can't be changed, or checked again" {
  var round = asking(:sol)
  round.press(:note(:la))
  verdict = checked(edit round)
  round.press(:note(:sol))
  expect round.check() is none and round.verdicts == [verdict] and round.picks == [:note(:la)]
}

test "a round counts its right answers, and lists a missed sound once, even if it's right later" {
  var round = asking(:la)
  for i, given in [Note.do, :re, :la, :do, :mi, :do, :la] {
    if i > 0 { round.ask([Drill.la, :la, :la, :do, :re, :do, :la][i]) }
    expect round.number == i + 1 and round.picks == [] and round.verdict() is none
    round.press(:note(given))
    _ = checked(edit round)
  }

  expect round.right_count() == 4 and round.missed_drills() == [:la, :re]
}
