import test_tabs { css, open_tab, wait }
import ../shared/speaker { Speaker }
import ../testing/player { Ear, last_heard, open_song }
import ../testing/pupil { drawn_streaks, is_in_room, lesson_button, open_with_streaks, tallies }

with test_tabs, Speaker = Ear {}

test "the room opens on the lesson for the open song's chords, with nothing known" {
  tab = open_tab("/")
  (song, lesson) =
    each((1, Lesson.two_notes), (7, :three_notes), (19, :four_notes), (31, :four_notes))
  open_song(tab, song)
  tab.click("Practice")
  expect tab.is_focused(lesson_button(lesson))
  expect tab.texts(css(".lesson b"))
    == ["Notes", "Whistles", "Two-note chords", "Three-note chords", "Four-note chords"]
  expect tallies(tab)
    == ["0 of 5 known", "0 of 3 known", "0 of 10 known", "0 of 10 known", "0 of 5 known"]
}

test "each lesson shows its sounds with their streaks, and each can be played" {
  tab = open_with_streaks([(:re, 1), (:lower, 3), (:do_mi_sol, 2), (:re_mi_la, 3)])
  tab.click("Practice")
  expect tallies(tab)
    == ["0 of 5 known", "1 of 3 known", "0 of 10 known", "1 of 10 known", "0 of 5 known"]
  expect drawn_streaks(tab) == [(:re, 1), (:lower, 3), (:do_mi_sol, 2), (:re_mi_la, 3)]
  expect tab.texts(css("#sound-do_mi_sol b")) == ["do", "mi", "sol"]
  tab.click("Hear do, mi and sol, streak 2 of 3")
  expect last_heard() == [[:chime(0), :chime(400), :chime(700)]]
  tab.click("Hear lower, streak 3 of 3")
  expect last_heard() == [[:slide(1750, 1300)]]
  tab.click("Hear la, streak 0 of 3")
  expect last_heard() == [[:chime(900)]]
}

test "opening or leaving the room stops whatever is playing" {
  tab = open_tab("/")
  tab.click("Whistle the steps of column 1")
  tab.click("Listen")
  tab.click("mi")
  expect tab.count(css(".calling, .ringing")) == 2 and Speaker.hush.calls.size == 1
  tab.click("Practice")
  expect tab.count(css(".calling, .ringing")) == 0 and Speaker.hush.calls.size == 2
  tab.click(css("#sound-do_re"))
  if each(false, true) { tab.click("Close") } else { tab.press("escape") }
  wait(5s)
  expect not is_in_room(tab) and Speaker.hush.calls.size == 4 and last_heard() == []
  expect tab.is_focused("Practice")
}

test "going back from a round puts the focus on its lesson" {
  tab = open_tab("/")
  tab.click("Practice")
  tab.click(lesson_button(:whistles))
  tab.press_in("Lessons", "enter")
  expect tab.is_focused(lesson_button(:whistles))
}
