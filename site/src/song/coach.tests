// The answer to the first song is mi la, mi re, sol la, and the last la is its starting note.
import test_tabs { css, open_tab }
import ../shared/speaker { Speaker }
import ../testing/player { Ear, almost_thaw_first_song, coach, drawn_notes, icicle, thaw, tune }

with test_tabs, Speaker = Ear {}

test "the coach follows the mode and the selection" {
  tab = open_tab("/")
  expect coach(tab).starts_with("Ring a bell to hear")
  tab.click(icicle(3, 2))
  expect coach(tab).starts_with("An icicle in a scarf")
  tab.click(css("#slate-1"))
  expect coach(tab) == "Pencil in the 2 notes that you hear in row 2's chord."
}

test "the clues that don't match are marked and counted, but only once the grid is full" {
  tab = open_tab("/")
  almost_thaw_first_song(tab)
  tune(tab, 1, 2, "sol")
  expect tab.count(css(".unmatched")) == 0

  tune(tab, 3, 1, "sol")
  expect tab.name_of(css(".unmatched")) == "Ring the chord of row 1, which you don't match yet"
  expect coach(tab).starts_with("Nearly! One clue")

  tune(tab, 3, 1, "do")
  expect coach(tab).starts_with("Not yet: 3 clues") and tab.count(css(".unmatched")) == 3
  expect tab.is_visible("Ring the chord of row 3, which you don't match yet")
  expect tab.is_visible("Whistle the steps of column 1, which you don't match yet")
}

test "a hint first points and then explains, and leaves the tuning to the player" {
  tab = open_tab("/")
  tab.click(icicle(2, 2))
  tab.click("Listen")
  tab.click("Hint")
  expect coach(tab)
    == "You can work out the icicle in row 1, column 1. Press Hint again for the answer."
  tab.click("Hint")
  expect coach(tab).ends_with("So row 1, column 1 is mi.") and drawn_notes(tab) == "- - - - - la"

  tab.click(css("#step-1-0"))
  expect coach(tab).ends_with("So row 1, column 1 is mi.")
  tab.click("mi")
  expect drawn_notes(tab) == "mi - - - - la" and coach(tab).starts_with("Ring a bell")
  tab.click("Hint")
  expect coach(tab).starts_with("You can work out the icicle in row 1, column 2.")
}

test "a hint reports the whistle's step at its own row" {
  tab = open_tab("/")
  player.open_song(tab, 2)
  tune(tab, 1, 2, "mi")
  tune(tab, 2, 1, "re")
  tune(tab, 2, 2, "la")
  for _ in 0..2 { tab.click("Hint") }
  expect coach(tab)
    == "Row 3's chord is do and re. This isn't do, since it's the same as the icicle above, which is re. So row 3, column 1 is re."
}

test "a hint reports the icicle below in its own column" {
  tab = open_tab("/")
  player.open_song(tab, 7)
  for _ in 0..2 { tab.click("Hint") }
  expect coach(tab)
    == "Row 1's chord is mi, sol and la. This isn't sol, which the row sings elsewhere. This isn't la, since it's the same as the icicle below, which is do, re or mi. So row 1, column 3 is mi."
}

test "a hint's answer says which icicle it's for, since the player may have chosen another" {
  tab = open_tab("/")
  tab.click("Hint")
  tab.click("Hint")
  tab.click(icicle(1, 2))
  expect coach(tab).ends_with("So row 1, column 1 is mi.")
}

test "a hint goes when it may no longer be true" {
  tab = open_tab("/")
  tune(tab, 2, 2, "mi")
  tab.click("Hint")
  expect coach(tab).starts_with("The icicle in row 2, column 2 is out of tune.")
  match each(0..3) {
    0 => tab.click("Undo")
    1 => player.open_song(tab, 2)
    else => tune(open_tab("/"), 2, 2, "re")
  }

  expect coach(tab).starts_with("Ring a bell")
}

test "an icicle that has been put right is no longer called out of tune" {
  tab = open_tab("/")
  tune(tab, 1, 1, "la")
  tab.click("Hint")
  expect coach(tab).starts_with("The icicle in row 1, column 1 is out of tune.")
  player.press_note(tab, "mi")
  expect coach(tab).starts_with("Ring a bell")
}

// A hint is about row 2, column 1 if that's wrong, and otherwise its reasons rest on it.
test "either part of either kind of hint goes at every kind of change to the notes" {
  set_time_limit(120s)
  tab = open_tab("/")
  (note, other) = each(("re", "mi"), ("mi", "re"))
  tune(tab, 3, 1, "sol")

  // This leaves Undo and Redo each to swap one note for another.
  for name in [other, note, other] { tune(tab, 2, 1, name) }
  tab.click("Undo")
  for _ in 0..each(1, 2) { tab.click("Hint") }
  tab.click(icicle(2, 1))
  expect tab.count(css(".tone-hint")) == 1

  match each(0..8) {
    0 => player.press_note(tab, other)
    1 => player.press_note(tab, "do")
    2 => tune(tab, 3, 1, "do")
    3 => tune(tab, 1, 2, "la")
    4 => tab.click("Clear")
    5 => tab.click("Undo")
    6 => tab.click("Redo")
    else => tab.click("Start over")
  }

  expect tab.count(css(".tone-hint")) == 0
  tab.click("Hint")
  expect coach(tab).ends_with("Press Hint again for the answer.")
}

test "the ending only says that it was by ear if there was no hint" {
  tab = open_tab("/")
  tab.click("Hint")
  tab.reload()
  thaw(tab, 1)
  expect coach(tab).starts_with("It thaws! ")
  player.freeze_again(tab)
  thaw(tab, 1)
  tab.click("Written clues")
  expect coach(tab).starts_with("It thaws, and you did it all by ear!")
}
