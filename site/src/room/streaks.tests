import ./lessons { Lesson }
import ./round { Round }

fn answer(edit streaks: Streaks, asked: Drill, given: Drill) {
  var question = Round(:lesson(asked.lesson), asked)
  for choice in given.answer { question.press(choice) }

  streaks.record(question.check() else panic("both are from one lesson"))
}

fn with_streaks(wanted: [(Drill, Int)]) -> Streaks {
  var streaks = Streaks()
  for (drill, streak) in wanted {
    for _ in 0..streak { answer(edit streaks, drill, drill) }
  }

  streaks
}

fn chances(streaks: Streaks, topic: Topic) -> List<Text> {
  tickets = streaks.tickets(topic)
  topic.drills().map(drill => "{tickets.count(ticket => ticket == drill)} in {tickets.size}")
}

test "a right answer adds one to a streak, up to 3, and a wrong one makes it 0" {
  var streaks = Streaks()
  for (given, streak) in [
    (Drill.sol, 1),
    (:sol, 2),
    (:la, 0),
    (:sol, 1),
    (:sol, 2),
    (:sol, 3),
    (:sol, 3),
    (:do, 0),
  ] {
    answer(edit streaks, :sol, given)
    expect streaks.get(:sol) == streak
    expect streaks.tally(:lesson(:notes))
      == if streak == 3 { "1 of 5 known" } else { "0 of 5 known" }
  }
}

test "a wrong answer costs the sound that was asked, and not the one that was given" {
  var streaks = with_streaks([(:do_mi_sol, 2), (:do_mi_la, 2)])
  answer(edit streaks, :do_mi_sol, :do_mi_la)
  expect streaks.get(:do_mi_sol) == 0 and streaks.get(:do_mi_la) == 2
}

test "each lesson counts only its own sounds" {
  streaks = with_streaks([(:do, 3), (:re, 2), (:do_re, 3), (:mi_la, 3), (:do_re_mi_la, 3)])
  expect Lesson.all.map(lesson => streaks.tally(:lesson(lesson)))
    == ["1 of 5 known", "0 of 3 known", "2 of 10 known", "0 of 10 known", "1 of 5 known"]
}

test "weak sounds have the best chances" {
  streaks =
    with_streaks([(:do, 3), (:re, 3), (:mi, 3), (:sol, 3), (:higher, 1), (:lower, 2), (:same, 3)])
  expect chances(streaks, :lesson(:notes))
    == ["1 in 12", "1 in 12", "1 in 12", "1 in 12", "8 in 12"]
  expect chances(streaks, :lesson(:whistles)) == ["6 in 11", "4 in 11", "1 in 11"]
}

test "a song's chords have a count of their own, and one that's in two rows has no more chances" {
  streaks = with_streaks([(:do_re, 1), (:sol_la, 3), (:do_la, 3)])
  song = Topic.song([[:sol, :la], [:do, :re], [:sol, :la]])
  expect streaks.tally(song) == "1 of 2 known" and chances(streaks, song) == ["6 in 7", "1 in 7"]
}
