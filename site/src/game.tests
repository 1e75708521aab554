// The answer to the first song is mi la, mi re, sol la, and the last la is its starting note.
import test_tabs { css, open_tab, wait }
import ./player { Ear, almost_thaw_first_song, drawn_notes, last_heard, thaw_first_song }
import ./speaker { Speaker }

with test_tabs, Speaker = Ear {}

test "the last right note thaws the grid into its tune, which can be heard again" {
  tab = open_tab("/")
  almost_thaw_first_song(tab)
  player.tune(tab, 3, 1, "do")
  expect not player.is_thawed(tab) and last_heard() == [[:chime(0)]]

  player.tune(tab, 3, 1, "sol")
  expect player.is_thawed(tab) and tab.count(css(".drip")) == 6
  heard = last_heard()
  expect heard.size == 18 and heard[1] == [:chime(400), :chime(-800)]
  wait(1100ms)
  expect tab.texts(css(".singing")) == ["la"]
  wait(10s)
  expect tab.count(css(".singing")) == 0

  tab.click("do")
  tab.click("Hear it again")
  expect last_heard() == heard
}

test "a thawed grid can be played on, but not changed" {
  tab = open_tab("/")
  thaw_first_song(tab)
  player.tune(tab, 1, 1, "do")
  expect last_heard() == [[:chime(0)]]
  expect drawn_notes(tab) == "mi la mi re sol la"
  expect tab.texts(css(".step")) == ["same", "lower", "higher", "higher"]
}

test "freezing it again stops the tune, and hides the answer and the clues" {
  tab = open_tab("/")
  thaw_first_song(tab)
  wait(1100ms)
  hushes = Speaker.hush.calls.size
  tab.click("Freeze it again")
  expect Speaker.hush.calls.size == hushes + 1 and tab.count(css(".singing")) == 0
  expect not player.is_thawed(tab) and drawn_notes(tab) == "- - - - - la"
  expect tab.texts(css(".step")) == ["?", "?", "?", "?"]
}
