// The answer to the first song is mi la, mi re, sol la, and the last la is its starting note.
import test_tabs { css, open_tab, wait }
import ./shared/speaker { Speaker }
import ./testing/player { Ear, drawn_notes, icicle, last_heard, tune }

with test_tabs, Speaker = Ear {}

test "the page opens on a silent grid, apart from its starting note" {
  tab = open_tab("/")
  expect tab.texts(css("hgroup > *")) == ["Song 1 of 36", "First Frost"]
  expect drawn_notes(tab) == "- - - - - la"
  expect tab.name_of(icicle(3, 2)) == "Row 3, column 2: la, a starting note"
  expect tab.count(css("#icicle-2-1 .stripes")) == 1 and tab.count(css(".stripes")) == 1
}

test "an icicle can be tuned, tuned again and cleared" {
  tab = open_tab("/")
  tune(tab, 2, 1, "do")
  tune(tab, 1, 2, "re")
  tune(tab, 2, 1, "sol")
  expect drawn_notes(tab) == "- re sol - - la"
  tab.click("Clear")
  expect drawn_notes(tab) == "- re - - - la"
}

test "a starting note stays as it is" {
  tab = open_tab("/")
  tune(tab, 3, 2, "do")
  expect drawn_notes(tab) == "- - - - - la"
}

test "a note that's twice in a row is marked until one of them changes" {
  tab = open_tab("/")
  tune(tab, 3, 1, "la")
  expect tab.count(css(".doubled")) == 2
  expect tab.name_of(icicle(3, 1)) == "Row 3, column 1: la, twice in its row"
  tune(tab, 3, 1, "do")
  expect tab.count(css(".doubled")) == 0
}

test "an icicle sings when it's tuned or pressed, unless it's silent" {
  tab = open_tab("/")
  tab.click(icicle(1, 2))
  expect last_heard() == []
  tab.click("sol")
  expect last_heard() == [[:chime(700)]]
  tab.click(icicle(3, 2))
  expect last_heard() == [[:chime(900)]]
  expect tab.texts(css(".singing")) == ["la"]
  wait(1s)
  expect tab.count(css(".singing")) == 0
}

test "a lower note is a longer icicle, and is penciled on a lower rung" {
  tab = open_tab("/")
  tune(tab, 1, 1, "do")
  tune(tab, 1, 2, "sol")
  tab.click("Pencil")
  for name in ["re", "la"] { player.press_note(tab, name) }
  wait(1s)
  lengths = tab.bounding_boxes(css(".ice")).map(box => box.height)
  expect lengths[0] > lengths[1] > lengths[5]
  expect tab.bounding_box(css(".ladder [data-note=re]")).y
    > tab.bounding_box(css(".ladder [data-note=la]")).y
}
