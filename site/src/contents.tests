import test_tabs { css, open_tab, role, wait }
import ./shared/speaker { Speaker }
import ./testing/player { Ear, drawn_notes, is_thawed, look_up, open_song, thaw, tune }
import ./testing/solver { all_answers }

with test_tabs, Speaker = Ear {}

test "each song keeps its own work, and the last one is open after a reload" {
  tab = open_tab("/")
  tune(tab, 1, 2, "re")
  open_song(tab, 7)
  expect tab.count(role(:dialog)) == 0 and tab.is_disabled("Undo")
  tab.click("mi")
  tab.reload()
  expect tab.texts(css("hgroup > *")) == ["Song 7 of 36", "Under the Eaves"]
  expect drawn_notes(tab) == "sol mi - do - - - - -"
  expect look_up(tab, 1) == ["0 of 36 thawed, 0 by ear", "1. First Frost, begun"]
  expect look_up(tab, 2)[1] == "2. Two Mittens, not begun"
  open_song(tab, 1)
  expect drawn_notes(tab) == "- re - - - la"
}

test "a song whose only pencil note has been rubbed out is not begun" {
  tab = open_tab("/")
  tab.click("Pencil")
  player.press_note(tab, "re")
  expect look_up(tab, 1)[1] == "1. First Frost, begun"
  player.press_note(tab, "re")
  expect look_up(tab, 1)[1] == "1. First Frost, not begun"
}

test "going to a smaller song leaves nothing selected or sounding from the larger" {
  tab = open_tab("/")
  open_song(tab, 31)
  tab.click(player.icicle(6, 4))
  tab.click("Whistle the steps of column 1")
  open_song(tab, 1)
  expect tab.count(css(".calling")) == 0
  tab.click("re")
  expect drawn_notes(tab) == "re - - - - la"
}

test "a look at the written clues costs the star, which a fresh attempt can still win" {
  tab = open_tab("/")
  tab.click("Written clues")
  tab.click("Written clues")
  tab.click("Start over")
  thaw(tab, 1)
  expect look_up(tab, 1) == ["1 of 36 thawed, 0 by ear", "1. First Frost, thawed"]
  player.freeze_again(tab)
  expect tab.is_disabled("Undo")
  thaw(tab, 1)
  expect look_up(tab, 1) == ["1 of 36 thawed, 1 by ear", "1. First Frost, thawed by ear"]
}

test "written clues that were left on in another song don't count as help" {
  tab = open_tab("/")
  open_song(tab, 2)
  tab.click("Written clues")
  open_song(tab, 1)
  thaw(tab, 1)
  expect look_up(tab, 1)[1] == "1. First Frost, thawed by ear"
}

test "the last two songs can be played through, and lead back to the songbook" {
  tab = open_tab("/")
  open_song(tab, 35)
  for song in 35..=36 {
    for row, notes in all_answers(songbook.compose(song).clues)[0] {
      for column, note in notes { tune(tab, row + 1, column + 1, note.name) }
    }

    expect is_thawed(tab)
    wait(1s)
    tab.click(if song == 35 { "Next song" } else { "Back to the songbook" })
  }

  expect tab.texts(css("#tally")) == ["2 of 36 thawed, 2 by ear"]
}

test "choosing the song that's already open keeps its mode, its hint and its Undo" {
  tab = open_tab("/")
  tune(tab, 1, 1, "la")
  tab.click("Hint")
  tab.click("Pencil")
  open_song(tab, 1)
  expect tab.count(role(:dialog)) == 0
    and tab.texts(css(".modes [aria-pressed=true]")) == ["Pencil"]
  expect player.coach(tab).starts_with("The icicle in row 1, column 1 is out of tune.")
  tab.click("Undo")
  expect drawn_notes(tab) == "- - - - - la" and tab.count(css(".tone-hint")) == 0
}

test "a bird whistles on when the songbook is opened" {
  tab = open_tab("/")
  open_song(tab, 36)
  tab.click("Whistle the steps of column 1")
  hushes = Speaker.hush.calls.size
  tab.click("Songbook")
  wait(1s)
  expect tab.count(css(".bird.calling")) == 1 and Speaker.hush.calls.size == hushes
}
