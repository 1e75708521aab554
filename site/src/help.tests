import test_tabs { css, open_tab, role, wait }
import ./shared/speaker { Speaker }
import ./testing/player { Ear, last_heard }

with test_tabs, Speaker = Ear {}

test "the help plays a sample of each whistle, and no bird in the grid joins in" {
  tab = open_tab("/")
  tab.click("How to play")
  for (name, end) in [("higher", 2200), ("lower", 1300), ("same", 1750)] {
    tab.click(role(:button, name))
    expect last_heard() == [[:slide(1750, end)]] and tab.count(css(".calling")) == 0
  }

  tab.click("Close")
  expect tab.count(role(:dialog)) == 0
}

test "a bird whistles on when the help is opened, until a sample cuts it off" {
  tab = open_tab("/")
  player.open_song(tab, 36)
  tab.click("Whistle the steps of column 1")
  (plays, hushes) = (Speaker.play.calls.size, Speaker.hush.calls.size)
  tab.click("How to play")
  wait(1s)
  expect tab.count(css(".bird.calling")) == 1 and Speaker.hush.calls.size == hushes
  tab.click(role(:button, "lower"))
  expect tab.count(css(".calling")) == 0 and Speaker.hush.calls.size == hushes + 1
  expect Speaker.play.calls.size == plays + 1 and last_heard() == [[:slide(1750, 1300)]]
}

test "the help explains the practice room, and lists its keys" {
  tab = open_tab("/")
  tab.click("How to play")
  expect tab.has_text(css(".lessons"), "Practice plays you notes, whistles or chords to name")
  expect tab.has_text(css(".lessons"), "Once a song has thawed, choose This song's chords")
  expect tab.has_text(css(".lessons"), "a ring what you missed")
  tab.click("Keys in the practice room")
  for words in ["do, or higher", "Play it again", "Leave the room"] { expect tab.is_visible(words) }
}
