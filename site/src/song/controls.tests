import test_tabs { css, open_tab }
import ../shared/speaker { Speaker }
import ../testing/player { Ear, drawn_notes, icicle, last_heard, press_note, tune }

with test_tabs, Speaker = Ear {}

test "in the Listen mode, a bar sounds and changes nothing" {
  tab = open_tab("/")
  tab.click("Listen")
  tab.click("re")
  expect last_heard() == [[:chime(200)]]
  expect tab.texts(css(".ringing")) == ["re"]
  expect tab.name_of(icicle(1, 1)) == "Row 1, column 1: silent"
}

test "the pencil keeps several notes in the scale's order, and a second press rubs one out" {
  tab = open_tab("/")
  tab.click("Pencil")
  for name in ["la", "do", "mi", "sol", "mi"] { press_note(tab, name) }
  expect last_heard() == [[:chime(400)]]
  expect tab.texts(css("#icicle-0-0 .ladder span")) == ["do", "sol", "la"]
  expect tab.name_of(icicle(1, 1)) == "Row 1, column 1: silent, penciled do, sol and la"
  expect drawn_notes(tab) == "- - - - - la"
}

test "a starting note takes no pencil marks" {
  tab = open_tab("/")
  tab.click(each("Pencil", "Tune"))
  tune(tab, 3, 2, "do")
  expect tab.name_of(icicle(3, 2)) == "Row 3, column 2: la, a starting note"
}

test "Clear takes an icicle's note first, and then its pencil marks" {
  tab = open_tab("/")
  press_note(tab, "mi")
  tab.click("Pencil")
  press_note(tab, "re")
  tab.click("Clear")
  expect tab.name_of(icicle(1, 1)) == "Row 1, column 1: silent, penciled re"
  tab.click("Clear")
  expect tab.name_of(icicle(1, 1)) == "Row 1, column 1: silent"
}
