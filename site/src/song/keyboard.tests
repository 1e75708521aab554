// The answer to the first song is mi la, mi re, sol la, and the last la is its starting note.
import test_tabs { css, open_tab }
import ../shared/speaker { Speaker }
import ../testing/player { Ear, drawn_notes, icicle, is_thawed, last_heard, press_all }

with test_tabs, Speaker = Ear {}

test "a song can be played with keys alone, and the arrows stop at the edges" {
  tab = open_tab("/")
  press_all(tab, "up 3 right right 5 down 2 left 3 down down")
  expect tab.is_focused(icicle(3, 1)) and drawn_notes(tab) == "mi la mi re - la"
  press_all(tab, "4 ctrl+z backspace")
  expect is_thawed(tab)
}

test "keys play the clues and the player's notes for the selected icicle" {
  tab = open_tab("/")
  press_all(tab, "right down 1 c")
  expect last_heard() == [[:chime(200), :chime(400)]]
  tab.press("w")
  expect last_heard() == [[:slide(1750, 1300)], [:slide(1750, 2200)]]
  tab.press("shift+c")
  expect last_heard() == [[:chime(0)]]
  tab.press("shift+w")
  expect last_heard() == [[], [:chime(0)], [:chime(900)]]
}

test "keys reach the slates and the steps, unless written clues cover them" {
  tab = open_tab("/")
  press_all(tab, "s down s s left left 2 3 w s")
  expect tab.texts(css(".tag b")) == ["re", "mi", "lower"]
  tab.click("Written clues")
  press_all(tab, "s left 1")
  expect drawn_notes(tab) == "- - do - - la"
  tab.click("Written clues")
  expect tab.texts(css(".tag b")) == ["re", "mi", "lower"]
}

test "keys choose each mode, and another song begins in Tune" {
  tab = open_tab("/")
  for (key, mode) in [("p", "Pencil"), ("t", "Tune"), ("l", "Listen")] {
    tab.press(key)
    expect tab.texts(css(".modes [aria-pressed=true]")) == [mode]
  }

  player.open_song(tab, 2)
  expect tab.texts(css(".modes [aria-pressed=true]")) == ["Tune"]
}

test "keys clear just the selected icicle, and undo and redo that" {
  tab = open_tab("/")
  press_all(tab, "1 right 2 left")
  tab.press(each("backspace", "delete"))
  expect drawn_notes(tab) == "- re - - - la"
  tab.press("ctrl+z")
  expect drawn_notes(tab) == "do re - - - la"
  tab.press("ctrl+shift+z")
  expect drawn_notes(tab) == "- re - - - la"
}

test "a note's key counts once however long it's held" {
  tab = open_tab("/")
  tab.press("p")
  tab.key_down("2")
  tab.key_repeat("2")
  tab.key_up("2")
  expect tab.name_of(icicle(1, 1)) == "Row 1, column 1: silent, penciled re"
}

test "keys don't reach the grid from behind a dialog" {
  tab = open_tab("/")
  tab.click("Songbook")
  press_all(tab, "1 escape right 2")
  expect drawn_notes(tab) == "- re - - - la"
}
