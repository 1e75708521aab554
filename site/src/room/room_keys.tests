import test_tabs { css, open_tab }
import ./hat { Hat }
import ../shared/speaker { Speaker }
import ../testing/player { Ear, last_heard, press_all }
import ../testing/pupil { RiggedHat, answer, begin, go_on, picked, verdict }

with test_tabs, Speaker = Ear {}, Hat = RiggedHat {}

test "1 to 3 play and pick the whistles, 4 does nothing, and C plays the question again" {
  tab = open_tab("/")
  tab.click("Whistle the steps of column 2")
  bird = last_heard()[0]
  begin(tab, :lower)
  expect last_heard() == [bird]
  for (key, name, end) in [("3", "same", 1750), ("1", "higher", 2200), ("2", "lower", 1300)] {
    tab.press(key)
    expect last_heard() == [[:slide(1750, end)]] and picked(tab) == [name]
  }

  plays = Speaker.play.calls.size
  press_all(tab, "4 5")
  expect Speaker.play.calls.size == plays and picked(tab) == ["lower"]
  press_all(tab, "enter 1")
  expect verdict(tab) == ["Right", "The whistle was lower."] and picked(tab) == ["lower"]
  expect last_heard() == [[:slide(1750, 2200)]]
  tab.press("c")
  expect last_heard() == [bird]
}

test "1 to 5 pick the notes, once however long a key is held" {
  tab = open_tab("/")
  begin(tab, :do_re)
  for i, name in ["do", "re", "mi", "sol", "la"] {
    tab.key_down("{i + 1}")
    tab.key_repeat("{i + 1}")
    tab.key_up("{i + 1}")
    expect picked(tab).size == i + 1 and picked(tab).last() == some(name)
  }
}

test "1 and C play nothing on the list of lessons" {
  tab = open_tab("/")
  tab.click("Practice")
  plays = Speaker.play.calls.size
  press_all(tab, "1 c")
  expect Speaker.play.calls.size == plays
}

test "on the score, 1 and C play nothing, and Enter plays a missed note that was clicked" {
  set_time_limit(120s)
  tab = open_tab("/")
  player.use_chromium(tab)
  begin(tab, :la)
  answer(tab, :mi)
  for _ in 2..=10 {
    go_on(tab, :do)
    answer(tab, :do)
  }

  tab.click("Next")
  plays = Speaker.play.calls.size
  press_all(tab, "1 c")
  expect Speaker.play.calls.size == plays
  tab.click(css("#sound-la"))
  tab.press("enter")
  expect Speaker.play.calls.size == plays + 2 and last_heard() == [[:chime(900)]]
  expect tab.is_visible("You got 9 of 10 right")
}
