// Practice leaves a song alone. Song 2's answer is sol mi, re la, re do.
import test_tabs { css, open_tab }
import ./room/hat { Hat }
import ./shared/speaker { Speaker }
import ./testing/player { Ear, coach, drawn_notes, look_up, open_song, press_all, thaw, tune }
import ./testing/pupil { RiggedHat, answer, begin, heading, is_in_room, picked }
import ./testing/saves

with test_tabs, Speaker = Ear {}, Hat = RiggedHat {}

test "a round can be played by keys alone, and the song is found as it was left" {
  tab = open_tab("/")
  open_song(tab, 2)
  tune(tab, 1, 2, "mi")
  saved = saves.text(tab, :songs)
  tab.press_in("Practice", "enter")
  for number in 1..=10 {
    Hat.draw.answer_next(if number is 3 | 4 { :mi_la } else { :do_sol })
    press_all(tab, "enter h 4 backspace 1 enter ctrl+z")
    expect heading(tab)[0] == "Question {number} of 10"
  }

  tab.press("enter")
  expect tab.is_visible("You got 8 of 10 right") and tab.texts(css(".sound b")) == ["mi", "la"]
  expect tab.is_focused("Another round")
  press_all(tab, "1 h escape")
  expect drawn_notes(tab) == "sol mi - - - -" and tab.count(css(".tag b, .tone-hint")) == 0
  expect saves.text(tab, :songs) == saved
  tab.press("ctrl+z")
  expect drawn_notes(tab) == "sol - - - - -"
  thaw(tab, 2)
  expect look_up(tab, 2)[1] == "2. Two Mittens, thawed by ear"
}

test "Undo and a hint outlast practice, in this tab and in another" {
  (first, second) = (open_tab("/"), open_tab("/"))
  tune(first, 1, 1, "do")
  first.click("Hint")
  hint = coach(first)
  for tab in [first, second] {
    begin(tab, :re)
    answer(tab, :re)
    tab.click("Close")
  }

  expect coach(first) == hint and first.count(css(".tone-hint")) == 1 and first.is_enabled("Undo")
}

test "no key of the song's does anything in the room, wherever the focus has gone" {
  set_time_limit(120s)
  tab = open_tab("/")
  tune(tab, 1, 1, "do")
  (saved, screen) = (saves.text(tab, :songs), tab.screen())
  begin(tab, :re)
  player.use_chromium(tab)
  match each(0..4) {
    0 => tab.click("Lessons")
    1 => tab.click(css("#verdict"))
    2 => {
      answer(tab, :re)
      tab.double_click("Next")
    }
    else => {
      tab.point_at(css(".room"), 2.0, 2.0)
      tab.pointer_down()
      tab.pointer_up()
    }
  }

  plays = Speaker.play.calls.size
  press_all(tab, "ctrl+z backspace delete down right shift+c w shift+w s p l h")
  expect Speaker.play.calls.size == plays and is_in_room(tab)
  tab.press("3")
  expect picked(tab) == if tab.is_visible("Check") { ["mi"] } else { [] }
  tab.press("escape")
  expect saves.text(tab, :songs) == saved and tab.screen() == screen
}
