// The answer to the first song is mi la, mi re, sol la, and the last la is its starting note.
import test_tabs { css, open_tab, wait }
import ../shared/score { Sound }
import ../shared/speaker { Speaker }
import ../testing/player { Ear, last_heard, tune }

with test_tabs, Speaker = Ear {}

const up: Sound = :slide(1750, 2200)
const down: Sound = :slide(1750, 1300)
const level: Sound = :slide(1750, 1750)

test "a bell chimes its row's chord all at once, and no icicle stirs" {
  tab = open_tab("/")
  tab.click("Ring the chord of row 2")
  expect last_heard() == [[:chime(200), :chime(400)]]
  expect tab.name_of(css(".calling")) == "Ring the chord of row 2"
  expect tab.count(css(".singing")) == 0
  tab.click("Ring the chord of row 3")
  expect last_heard() == [[:chime(700), :chime(900)]]
}

test "a bird whistles its column's steps, and then rests" {
  tab = open_tab("/")
  tab.click("Whistle the steps of column 1")
  expect last_heard() == [[level], [up]]
  tab.click("Whistle the steps of column 2")
  expect last_heard() == [[down], [up]]
  wait(1600ms)
  expect tab.name_of(css(".calling")) == "Whistle the steps of column 2"
  wait(200ms)
  expect tab.count(css(".calling")) == 0
}

test "a clue cuts off the one before it, but a note rings over a clue" {
  tab = open_tab("/")
  tab.click("Whistle the steps of column 1")
  tab.click("Ring the chord of row 1")
  expect Speaker.hush.calls.size == 2
  tab.click("mi")
  expect Speaker.hush.calls.size == 2
  expect tab.name_of(css(".calling")) == "Ring the chord of row 1"
}

test "an ear plays the player's own notes, with a rest for a silent icicle" {
  tab = open_tab("/")
  expect tab.is_disabled("Hear your row 1") and tab.is_disabled("Hear your column 1")
  tune(tab, 1, 1, "sol")
  tune(tab, 1, 2, "do")
  tab.click("Hear your row 3")
  expect last_heard() == [[:chime(900)]]
  tab.click("Hear your row 1")
  expect last_heard() == [[:chime(700), :chime(0)]]
  tab.click("Hear your column 2")
  expect last_heard() == [[:chime(0)], [], [:chime(900)]]
  wait(1300ms)
  expect tab.texts(css(".singing")) == ["la"]
}
