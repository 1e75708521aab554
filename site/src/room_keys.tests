// The room beside the songs, and by keys alone. Song 2's answer is sol mi, re la, re do.
import test_tabs { css, open_tab }
import ./hat { Hat }
import ./player { Ear, coach, drawn_notes, last_heard, look_up, open_song, press_all, thaw, tune }
import ./pupil {
  RiggedHat, answer, begin, drawn_streaks, go_on, heading, is_in_room, pick, picked, verdict,
}
import ./saves
import ./speaker { Speaker }

with test_tabs, Speaker = Ear {}, Hat = RiggedHat {}

test "1 to 3 play and pick the whistles, 4 does nothing, and C plays the question again" {
  tab = open_tab("/")
  tab.click("Whistle the steps of column 2")
  bird = last_heard()[0]
  begin(tab, :lower)
  expect last_heard() == [bird]
  for (key, name, end) in [("3", "same", 1750), ("1", "higher", 2200), ("2", "lower", 1300)] {
    tab.press(key)
    expect last_heard() == [[:slide(1750, end)]] and picked(tab) == [name]
  }

  plays = Speaker.play.calls.size
  press_all(tab, "4 5")
  expect Speaker.play.calls.size == plays and picked(tab) == ["lower"]
  press_all(tab, "enter 1")
  expect verdict(tab) == ["Right", "The whistle was lower."] and picked(tab) == ["lower"]
  expect last_heard() == [[:slide(1750, 2200)]]
  tab.press("c")
  expect last_heard() == [bird]
}

test "1 to 5 pick the notes, once however long a key is held" {
  tab = open_tab("/")
  begin(tab, :do_re)
  for i, name in ["do", "re", "mi", "sol", "la"] {
    tab.key_down("{i + 1}")
    tab.key_repeat("{i + 1}")
    tab.key_up("{i + 1}")
    expect picked(tab).size == i + 1 and picked(tab).last() == some(name)
  }
}

test "a round can be played by keys alone, and the song is found as it was left" {
  tab = open_tab("/")
  open_song(tab, 2)
  tune(tab, 1, 2, "mi")
  saved = saves.text(tab, :songs)
  tab.press_in("Practice", "enter")
  for number in 1..=10 {
    Hat.draw.answer_next(if number is 3 | 4 { :mi_la } else { :do_sol })
    press_all(tab, "enter h 4 backspace 1 enter ctrl+z")
    expect heading(tab)[0] == "Question {number} of 10"
  }

  tab.press("enter")
  expect tab.is_visible("You got 8 of 10 right") and tab.texts(css(".sound b")) == ["mi", "la"]
  expect tab.is_focused("Another round")
  press_all(tab, "1 h escape")
  expect drawn_notes(tab) == "sol mi - - - -" and tab.count(css(".tag b, .tone-hint")) == 0
  expect saves.text(tab, :songs) == saved
  tab.press("ctrl+z")
  expect drawn_notes(tab) == "sol - - - - -"
  thaw(tab, 2)
  expect look_up(tab, 2)[1] == "2. Two Mittens, thawed by ear"
}

test "Undo and a hint outlast practice, in this tab and in another" {
  (first, second) = (open_tab("/"), open_tab("/"))
  tune(first, 1, 1, "do")
  first.click("Hint")
  hint = coach(first)
  for tab in [first, second] {
    begin(tab, :re)
    answer(tab, :re)
    tab.click("Close")
  }

  expect coach(first) == hint and first.count(css(".tone-hint")) == 1 and first.is_enabled("Undo")
}

test "no key of the song's does anything in the room, wherever the focus has gone" {
  set_time_limit(120s)
  tab = open_tab("/")
  tune(tab, 1, 1, "do")
  (saved, screen) = (saves.text(tab, :songs), tab.screen())
  begin(tab, :re)
  player.use_chromium(tab)
  match each(0..4) {
    0 => tab.click("Lessons")
    1 => tab.click(css("#verdict"))
    2 => {
      answer(tab, :re)
      tab.double_click("Next")
    }
    else => {
      tab.point_at(css(".room"), 2.0, 2.0)
      tab.pointer_down()
      tab.pointer_up()
    }
  }

  plays = Speaker.play.calls.size
  press_all(tab, "ctrl+z backspace delete down right shift+c w shift+w s p l h")
  expect Speaker.play.calls.size == plays and is_in_room(tab)
  tab.press("3")
  expect picked(tab) == if tab.is_visible("Check") { ["mi"] } else { [] }
  tab.press("escape")
  expect saves.text(tab, :songs) == saved and tab.screen() == screen
}
