// The answer to the first song is mi la, mi re, sol la, and the last la is its starting note.
import test_tabs { css, open_tab, wait }
import ./shared/scale { Note }
import ./shared/score { Sound }
import ./shared/speaker { Speaker }
import ./testing/player { Ear, drawn_notes, icicle, last_heard, tune }
import ./testing/sheets { chime }

with test_tabs, Speaker = Ear {}

test "the page opens on a silent grid, apart from its starting note" {
  tab = open_tab("/")
  expect tab.texts(css("hgroup > *")) == ["Song 1 of 36", "First Frost"]
  expect drawn_notes(tab) == "- - - - - la"
  expect tab.name_of(icicle(3, 2)) == "Row 3, column 2: la, a starting note"
  expect tab.count(css("#icicle-2-1 .stripes")) == 1 and tab.count(css(".stripes")) == 1
}

test "README.md's example thaws song 1 from its bells and birds" {
  tab = open_tab("/")
  for row, chord in [[Note.mi, :la], [:re, :mi], [:sol, :la]] {
    tab.click("Ring the chord of row {row + 1}")
    expect last_heard() == [chord.map(chime)]
  }

  (higher, lower, same) =
    (Sound.slide(1750, 2200), Sound.slide(1750, 1300), Sound.slide(1750, 1750))
  tab.click("Whistle the steps of column 1")
  expect last_heard() == [[same], [higher]]
  tab.click("Whistle the steps of column 2")
  expect last_heard() == [[lower], [higher]]
  for control in ["Listen", "mi", "Tune"] { tab.click(control) }

  tune(tab, 3, 1, "sol")
  for row in 1..=2 { tune(tab, row, 1, "mi") }
  tune(tab, 1, 2, "la")
  tune(tab, 2, 2, "re")
  expect player.coach(tab).starts_with("It thaws, and you did it all by ear!")
  expect player.look_up(tab, 1)[1] == "1. First Frost, thawed by ear"
  tab.click("Next song")
  expect tab.is_visible("Song 2 of 36")
}

test "an icicle can be tuned, tuned again and cleared" {
  tab = open_tab("/")
  tune(tab, 2, 1, "do")
  tune(tab, 1, 2, "re")
  tune(tab, 2, 1, "sol")
  expect drawn_notes(tab) == "- re sol - - la"
  tab.click("Clear")
  expect drawn_notes(tab) == "- re - - - la"
}

test "a starting note stays as it is" {
  tab = open_tab("/")
  tune(tab, 3, 2, "do")
  expect drawn_notes(tab) == "- - - - - la"
}

test "a note that's twice in a row is marked until one of them changes" {
  tab = open_tab("/")
  tune(tab, 3, 1, "la")
  expect tab.count(css(".doubled")) == 2
  expect tab.name_of(icicle(3, 1)) == "Row 3, column 1: la, twice in its row"
  tune(tab, 3, 1, "do")
  expect tab.count(css(".doubled")) == 0
}

test "an icicle sings when it's tuned or pressed, unless it's silent" {
  tab = open_tab("/")
  tab.click(icicle(1, 2))
  expect last_heard() == []
  tab.click("sol")
  expect last_heard() == [[:chime(700)]]
  tab.click(icicle(3, 2))
  expect last_heard() == [[:chime(900)]]
  expect tab.texts(css(".singing")) == ["la"]
  wait(1s)
  expect tab.count(css(".singing")) == 0
}

test "a lower note is a longer icicle, and is penciled on a lower rung" {
  tab = open_tab("/")
  tune(tab, 1, 1, "do")
  tune(tab, 1, 2, "sol")
  tab.click("Pencil")
  for name in ["re", "la"] { player.press_note(tab, name) }
  wait(1s)
  lengths = tab.bounding_boxes(css(".ice")).map(box => box.height)
  expect lengths[0] > lengths[1] > lengths[5]
  expect tab.bounding_box(css(".ladder [data-note=re]")).y
    > tab.bounding_box(css(".ladder [data-note=la]")).y
}
