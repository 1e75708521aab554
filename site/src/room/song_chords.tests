// "This song's chords". Song 1's answer is mi la, mi re, sol la.
import test_tabs { BrowserTab, css, open_tab }
import ./hat { Hat }
import ./lessons { Lesson }
import ../shared/speaker { Speaker }
import ../testing/player { Ear, freeze_again, last_heard, look_up, open_song, thaw }
import ../testing/pupil {
  RiggedHat, answer, begin, drawn_streaks, go_on, heading, last_tickets, lesson_button,
  open_with_streaks, song_button, tallies,
}
import ../testing/saves

with test_tabs, Speaker = Ear {}, Hat = RiggedHat {}

const first_chords: List<Text> = ["re mi", "mi la", "sol la"]

// The entry's title, and its count or the reason that it has none.
fn entry(tab: BrowserTab) -> List<Text> {
  tab.texts(css("#this-song cite, #this-song small, #this-song p"))
}

fn listed(tab: BrowserTab) -> List<Text> {
  List.filled_by(
    tab.count(css("#this-song li")),
    i => tab.texts(css("#this-song li:nth-child({i + 1}) b")).join(" "),
  )
}

fn open_thawed() -> BrowserTab {
  tab = open_tab("/")
  thaw(tab, 1)
  tab
}

test "a thawed song's chords are listed above the lessons, and sound as its bells do" {
  tab = open_thawed()
  tab.click("Ring the chord of row 1")
  bell = last_heard()
  tab.click("Practice")
  expect tab.texts(css(".room section > button b"))[..2] == ["This song's chords", "Notes"]
  expect entry(tab) == ["First Frost", "0 of 3 known"] and listed(tab) == first_chords
  expect tab.is_focused(lesson_button(:two_notes))
  expect tab.count(css("#lesson-two_notes + .sounds li")) == 10
  tab.click(css("#song-sound-mi_la"))
  expect last_heard() == bell and bell == [[:chime(400), :chime(900)]]
}

test "a song that hasn't thawed lists nothing and starts nothing" {
  tab = open_thawed()
  tab.click("Next song")
  if each(false, true) { tab.click("Written clues") }
  tab.click("Practice")
  expect tab.is_disabled(song_button())
  tab.press_in(song_button(), "enter")
  expect entry(tab) == ["Two Mittens", "Thaw this song first."] and listed(tab) == []
  expect Hat.draw.calls.is_empty()
  tab.click("Close")
  open_song(tab, 1)
  tab.reload()
  tab.click("Practice")
  expect listed(tab) == first_chords
}

test "a chord that's in two rows is listed once, and has only the usual chances" {
  tab = open_with_streaks([(:do_re_mi_la, 2), (:re_mi_sol_la, 3)])
  open_song(tab, 26)
  thaw(tab, 26)
  tab.click("Practice")
  expect entry(tab) == ["Reindeer Crossing", "1 of 3 known"]
  expect listed(tab) == ["do re mi sol", "do re mi la", "re mi sol la"]
  expect [1, 2, 3].map(i => tab.count(css("#this-song li:nth-child({i}) .won"))) == [0, 2, 3]
  tab.click(song_button())
  expect last_tickets() == [(:do_re_mi_sol, 8), (:do_re_mi_la, 4), (:re_mi_sol_la, 1)]
  tab.click("Lessons")
  tab.click(lesson_button(:four_notes))
  expect last_tickets() == [
    (:do_re_mi_sol, 8), (:do_re_mi_la, 4), (:do_re_sol_la, 8), (:do_mi_sol_la, 8),
    (:re_mi_sol_la, 1),
  ]
}

test "a song that took a hint can be practiced, and a chord has one streak wherever it's asked" {
  tab = open_with_streaks([(:do_mi_sol, 2), (:do_re_mi, 3)])
  open_song(tab, 10)
  tab.click("Hint")
  thaw(tab, 10)
  (songs, keys) = (saves.text(tab, :songs), tab.stored_keys(:local))
  tab.click("Practice")
  expect entry(tab) == ["Fox at Midnight", "0 of 3 known"]
  expect listed(tab) == ["do re la", "do mi sol", "re mi sol"]
  Hat.draw.answer_next(:do_mi_sol)
  tab.click(song_button())
  answer(tab, :do_mi_sol)
  expect heading(tab) == ["Question 1 of 10", "This song's chords: 1 of 3 known"]
  go_on(tab, :do_re_la)
  expect last_tickets() == [(:do_re_la, 8), (:do_mi_sol, 1), (:re_mi_sol, 8)]
  tab.click("Lessons")
  expect tab.is_focused(song_button()) and tallies(tab)[3] == "2 of 10 known"
  expect drawn_streaks(tab) == [(:do_re_mi, 3), (:do_mi_sol, 3)] and entry(tab)[1] == "1 of 3 known"

  begin(tab, :do_mi_sol)
  answer(tab, :do_re_mi)
  tab.click("Lessons")
  expect tab.is_focused(lesson_button(:three_notes)) and entry(tab)[1] == "0 of 3 known"
  expect saves.text(tab, :songs) == songs and tab.stored_keys(:local) == keys
}

test "its round can be played by keys alone, and another round is of the same chords" {
  set_time_limit(120s)
  tab = open_thawed()
  tab.press_in("Practice", "enter")

  // On the way up are Whistles and Notes with their eight sounds, and the song's three chords.
  for _ in 0..14 { tab.press("shift+tab") }
  expect tab.is_focused(song_button())
  for number in 1..=10 {
    Hat.draw.answer_next(if number is 3 | 7 { :sol_la } else { :re_mi })
    player.press_all(tab, "enter 2 3 enter")
    expect heading(tab)[0] == "Question {number} of 10"
    expect last_tickets().map(chance => chance.0) == [:re_mi, :mi_la, :sol_la]
  }

  tab.press("enter")
  expect tab.texts(css("#summary > *"))[..2]
    == ["You got 8 of 10 right", "This song's chords: 1 of 3 known"]
  expect tab.texts(css(".sound b")) == ["sol", "la"] and tab.is_focused("Another round")
  tab.press("enter")
  expect heading(tab) == ["Question 1 of 10", "This song's chords: 1 of 3 known"]
  expect last_tickets() == [(:re_mi, 1), (:mi_la, 8), (:sol_la, 8)]
  tab.press_in("Lessons", "enter")
  tab.press_in(lesson_button(:two_notes), "enter")
  expect last_tickets().map(chance => chance.0) == Lesson.two_notes.drills()
}

test "a song that's frozen again keeps its chords secret until it thaws, whatever its award" {
  tab = open_tab("/")
  if each(false, true) { tab.click("Hint") }
  thaw(tab, 1)
  freeze_again(tab)
  tab.click("Practice")
  expect entry(tab) == ["First Frost", "Thaw this song first."] and listed(tab) == []
  tab.click("Close")
  thaw(tab, 1)
  expect look_up(tab, 1)[1] == "1. First Frost, thawed by ear"
  tab.click("Practice")
  expect listed(tab) == first_chords
}

test "a song that's frozen again can be practiced just while its clues are written out anyway" {
  tab = open_thawed()
  freeze_again(tab)
  for (control, is_listed) in [("Hint", false), ("Written clues", true), ("Written clues", false)] {
    tab.click(control)
    tab.click("Practice")
    expect listed(tab) == if is_listed { first_chords } else { [] }
    tab.click("Close")
  }
}

test "a damaged save lists no chords for a song that has lost its work or its award" {
  tab = open_thawed()
  damaged = saves.text(tab, :songs).replace(each(`"sol"`, `"by_ear"`), `"fa"`)
  saves.overwrite(tab, :songs, damaged, is_heard: false)
  tab.reload()
  tab.click("Practice")
  expect entry(tab) == ["First Frost", "Thaw this song first."] and listed(tab) == []
}

test "freezing the song in another tab takes its chords away, from the list, a question or the score" {
  set_time_limit(120s)
  tab = open_thawed()
  other = open_tab("/")
  tab.click("Practice")
  for (answers, screen) in [(0, ".timetable"), (1, ".question"), (10, ".summary")] {
    tab.focus(song_button())
    if answers > 0 { tab.press("enter") }
    for _ in 0..answers { player.press_all(tab, "2 3 enter enter") }

    expect tab.is_visible(css(screen))
    freeze_again(other)
    expect entry(tab) == ["First Frost", "Thaw this song first."] and listed(tab) == []
    expect tab.is_focused(song_button()) and tab.count(css("#sound-re_mi .won")) == min(answers, 3)
    thaw(other, 1)
    expect listed(tab) == first_chords
  }
}

test "a round goes on while another tab plays another song, and a lesson's outlasts a freeze" {
  tab = open_thawed()
  other = open_tab("/")
  tab.click("Practice")
  tab.click(song_button())
  open_song(other, 2)
  thaw(other, 2)
  freeze_again(other)
  answer(tab, :re_mi)
  go_on(tab, :mi_la)
  expect last_tickets() == [(:re_mi, 6), (:mi_la, 8), (:sol_la, 8)]

  tab.click("Lessons")
  begin(tab, :mi_la)
  open_song(other, 1)
  freeze_again(other)
  expect heading(tab) == ["Question 1 of 10", "Two-note chords: 0 of 10 known"]
}
