// Which question comes next, and that nothing but its sound tells.
import test_tabs { BrowserTab, css, open_tab, wait }
import ./hat { Hat }
import ./lessons { Drill, Lesson }
import ../shared/scale { Note }
import ../shared/score { Sound }
import ../shared/speaker { Speaker }
import ../testing/player { Ear, last_heard }
import ../testing/pupil {
  RiggedHat, answer, begin, go_on, last_tickets, lesson_button, open_with_streaks,
}
import ../testing/saves

with test_tabs, Speaker = Ear {}

test "each question is drawn from the latest streaks, whatever was asked last"
    with Hat = RiggedHat {} {
  tab = open_with_streaks([
    (:do, 3), (:re, 3), (:mi, 3), (:sol, 3), (:higher, 1), (:lower, 2), (:same, 3),
  ])
  begin(tab, :la)
  expect last_tickets() == [(:do, 1), (:re, 1), (:mi, 1), (:sol, 1), (:la, 8)]
  for (given, next, for_mi, for_la) in [
    (Drill.do, Drill.re, 1, 8),
    (:re, :la, 1, 8),
    (:la, :mi, 1, 6),
    (:do, :do, 8, 6),
  ] {
    answer(tab, given)
    go_on(tab, next)
    expect last_tickets() == [(:do, 1), (:re, 1), (:mi, for_mi), (:sol, 1), (:la, for_la)]
  }

  tab.click("Lessons")
  begin(tab, :same)
  expect last_tickets() == [(:higher, 6), (:lower, 4), (:same, 1)]
}

// Every answer is do, re and mi.
fn series(tab: BrowserTab) -> List<List<Sound>> {
  tab.click("Practice")
  tab.click(lesson_button(:three_notes))
  List.filled_by(10, _ => {
    [sounds] = last_heard() else panic("a question is one beat")
    player.press_all(tab, "1 2 3 enter enter")

    sounds
  })
}

test "left to chance, a reload doesn't repeat the series" {
  tab = open_tab("/")
  first = series(tab)
  saves.overwrite(tab, :streaks, none)
  tab.reload()
  expect series(tab) != first and first.any(sounds => sounds != first[0])
}

// What's on the screen, what a screen reader is told, and all that has a color or a light.
fn signs(tab: BrowserTab) -> Text {
  marks = [".calling", ".singing", ".silent", "[aria-describedby]", "[title]", "[data-tip]", "*"]
    + Note.all.flat_map(note => ["[data-note={note.name}]", ".ringing[data-note={note.name}]"])
  "{tab.screen()} {marks.map(mark => "{tab.count(css(mark))}").join(" ")}"
}

test "until Check, every question of a lesson looks the same" with Hat = RiggedHat {} {
  set_time_limit(120s)
  lesson = each(Lesson.all)
  tab = open_with_streaks(Drill.all.map(drill => (drill, Int(drill) % 4)))
  var first: List<Text>? = none
  for drill in lesson.drills() {
    begin(tab, drill)
    var seen: List<Text> = [signs(tab)]
    for key in ["1", "c", "3", "5", "2", "4"] {
      tab.press(key)
      wait(400ms)
      seen.push(signs(tab))
    }

    if first is none { first = seen }
    expect first == some(seen) and seen[0] != seen[1]
    tab.click("Lessons")
  }
}

test "until Check, every question on a song's chords looks the same" with Hat = RiggedHat {} {
  tab = open_with_streaks([(:re_mi, 3), (:mi_la, 1)])
  player.thaw(tab, 1)
  tab.click("Practice")
  seen = [Drill.re_mi, :mi_la, :sol_la].map(drill => {
    Hat.draw.answer_next(drill)
    tab.click(pupil.song_button())
    unpicked = signs(tab)
    pupil.pick(tab, "mi la")
    picked = signs(tab)
    tab.click("Lessons")
    (unpicked, picked)
  })

  expect seen[0] == seen[1] and seen[0] == seen[2] and seen[0].0 != seen[0].1
}
