// The answer to the first song is mi la, mi re, sol la, and the last la is its starting note.
import test_tabs { BrowserTab, css, open_tab, wait }
import ../shared/speaker { Speaker }
import ../testing/player { Ear, almost_thaw_first_song, drawn_notes, last_heard, thaw }
import ../testing/saves

with test_tabs, Speaker = Ear {}

test "the last right note thaws the grid into its tune, which can be heard again" {
  tab = open_tab("/")
  almost_thaw_first_song(tab)
  player.tune(tab, 3, 1, "do")
  expect not player.is_thawed(tab) and last_heard() == [[:chime(0)]]

  player.tune(tab, 3, 1, "sol")
  expect player.is_thawed(tab) and tab.count(css(".drip")) == 6

  // The last note comes after the tune has been started, or the tune's hush would cut it off.
  expect last_heard() == [[:chime(700)]]
  heard = last_heard(before: 1)
  expect heard.size == 18 and heard[1] == [:chime(400), :chime(-800)]
  wait(1100ms)
  expect tab.texts(css(".singing")) == ["la"]
  wait(10s)
  expect tab.count(css(".singing")) == 0

  tab.click("do")
  tab.click("Hear it again")
  expect last_heard() == heard
}

test "a thawed grid can be played on, but not changed" {
  tab = open_tab("/")
  thaw(tab, 1)
  player.tune(tab, 1, 1, "do")
  expect last_heard() == [[:chime(0)]]
  expect drawn_notes(tab) == "mi la mi re sol la"
  expect tab.texts(css(".step")) == ["same", "lower", "higher", "higher"]
}

test "freezing it again stops the tune, and hides the answer and the clues" {
  tab = open_tab("/")
  thaw(tab, 1)
  wait(1100ms)
  hushes = Speaker.hush.calls.size
  player.freeze_again(tab)
  expect Speaker.hush.calls.size == hushes + 1 and tab.count(css(".singing")) == 0
  expect not player.is_thawed(tab) and drawn_notes(tab) == "- - - - - la"
  expect tab.texts(css(".step")) == ["?", "?", "?", "?"]
}

test "notes, pencil marks, guesses and the written clues are all there after a reload" {
  tab = open_tab("/")
  player.tune(tab, 2, 2, "sol")
  tab.click(css("#step-1-0"))
  tab.click(css("#slate-2"))
  player.press_note(tab, "mi")
  tab.click("Written clues")
  tab.reload()
  expect drawn_notes(tab) == "- - - sol - la" and tab.is_checked("Written clues")
  tab.click("Written clues")
  expect tab.texts(css(".tag b")) == ["higher", "mi"]
}

test "a thawed song is still thawed after a reload, and waits to be asked before it plays" {
  tab = open_tab("/")
  thaw(tab, 1)
  plays = Speaker.play.calls.size
  tab.reload()
  expect player.is_thawed(tab) and Speaker.play.calls.size == plays
}

test "Undo and Redo go through the moves that changed something, including Start over" {
  tab = open_tab("/")
  expect tab.is_disabled("Undo") and tab.is_disabled("Redo")
  player.tune(tab, 1, 1, "do")
  player.tune(tab, 1, 2, "re")
  player.tune(tab, 1, 2, "re")
  tab.click("Start over")
  tab.click("Start over")
  expect drawn_notes(tab) == "- - - - - la"
  tab.click("Undo")
  expect drawn_notes(tab) == "do re - - - la"
  tab.click("Undo")
  expect drawn_notes(tab) == "do - - - - la"
  tab.click("Redo")
  expect drawn_notes(tab) == "do re - - - la"
}

type Mark = note | pencil | chord | step

// Makes a mark at an icicle, on its row's tag or on the step to it. Rows and columns count from 1.
fn make_mark(tab: BrowserTab, mark: Mark, row: Int, column: Int) {
  match mark {
    :note => player.tune(tab, row, column, "re")
    :pencil => {
      tab.click("Pencil")
      player.tune(tab, row, column, "do")
      tab.click("Tune")
    }
    :chord => {
      tab.click(css("#slate-{row - 1}"))
      player.press_note(tab, "mi")
    }
    :step => tab.click(css("#step-{row - 1}-{column - 1}"))
  }
}

// The grid's notes, and then its pencil notes, and then what's on its tags.
fn drawn_marks(tab: BrowserTab) -> List<Text> {
  [drawn_notes(tab)] + tab.texts(css(".ladder [data-note]")) + tab.texts(css(".tag b"))
}

test "Start over clears every mark without asking, and Undo brings them all back" {
  tab = open_tab("/")
  make_mark(tab, :note, 1, 1)
  make_mark(tab, :pencil, 1, 2)
  make_mark(tab, :chord, 1, 1)
  make_mark(tab, :step, 2, 1)
  marks: List<Text> = ["re - - - - la", "do", "mi", "higher"]
  expect drawn_marks(tab) == marks
  tab.click("Start over")
  expect drawn_marks(tab) == ["- - - - - la"] and tab.count(css("dialog")) == 0
  expect player.look_up(tab, 1)[1] == "1. First Frost, not begun"
  tab.click("Undo")
  expect drawn_marks(tab) == marks
}

test "Start over clears a lone mark of any kind for good, even one that written clues cover" {
  tab = open_tab("/")
  player.open_song(tab, 35)
  blank = drawn_marks(tab)
  make_mark(tab, each(Mark.all), 6, 3)
  expect drawn_marks(tab) != blank
  is_covered = each(false, true)
  if is_covered { tab.click("Written clues") }
  tab.click("Start over")
  tab.reload()
  expect tab.is_checked("Written clues") == is_covered
  if is_covered { tab.click("Written clues") }
  expect drawn_marks(tab) == blank
  expect player.look_up(tab, 35)[1] == "35. Northern Lights, not begun"
}

test "Start over is no move if the only pencil note has been rubbed out" {
  tab = open_tab("/")
  tab.click("Pencil")
  for _ in 0..2 { player.press_note(tab, "re") }
  tab.click("Start over")
  tab.click("Undo")
  expect tab.name_of(player.icicle(1, 1)) == "Row 1, column 1: silent, penciled re"
}

test "two tabs share their work, and neither can undo the other's" {
  (first, second) = (open_tab("/"), open_tab("/"))
  player.tune(first, 1, 1, "do")
  player.tune(second, 1, 2, "re")
  expect drawn_notes(first) == "do re - - - la" and first.is_disabled("Undo")
  player.tune(first, 2, 1, "mi")
  expect drawn_notes(second) == "do re mi - - la"
}

test "a tab that missed a save catches up at its next move, and erases nothing" {
  elsewhere = open_tab("/", browser: "elsewhere")
  almost_thaw_first_song(elsewhere)
  elsewhere.click(css("#step-2-0"))

  // This leaves something to clear, to undo and to redo.
  tab = open_tab("/")
  for name in ["do", "re"] { player.press_note(tab, name) }
  tab.click("Undo")

  saves.overwrite(tab, :songs, saves.text(elsewhere, :songs), is_heard: false)
  tab.click(each("sol", css("#step-1-0"), "Clear", "Start over", "Undo", "Redo"))
  expect drawn_notes(tab) == "mi la mi re - la"
  expect tab.texts(css(".step")) == ["?", "?", "higher", "?"]
  expect tab.is_disabled("Undo") and tab.is_disabled("Redo")

  player.tune(tab, 3, 1, "sol")
  expect player.is_thawed(tab)
}

// The first release saved this, so every later one has to read it.
const first_release_save = `{"last_song":23,"shows_written":false,"attempts":[`
  + `[2,{"work":{"tuned":[],"penciled":[],"guessed_steps":[]},"had_help":true}],`
  + `[23,{"work":{"tuned":[[{"row":3,"column":1},"la"]],`
  + `"penciled":[[{"icicle":{"row":1,"column":2}},["re"]],[{"slate":2},["mi"]]],`
  + `"guessed_steps":[[{"row":1,"column":0},"higher"]]},"had_help":false}]],`
  + `"awards":[[1,"by_ear"],[3,"thawed"]]}`

test "work that the first release saved comes back, on the song that it was made for" {
  tab = saves.open_with(:songs, first_release_save)
  expect tab.texts(css("hgroup > *")) == ["Song 23 of 36", "Geese Going South"]
  expect not player.tells_of_damage(tab)
  expect drawn_notes(tab) == "sol - - - - - - - - - - - re la - -"
  expect tab.name_of(player.icicle(2, 3)) == "Row 2, column 3: silent, penciled re"
  expect tab.texts(css(".tag b")) == ["higher", "mi"]
  tab.click("Songbook")
  expect tab.texts(css("#tally")) == ["2 of 36 thawed, 1 by ear"]
}

test "saved text that makes no sense gives a fresh start" {
  tab = saves.open_with(:songs, each("[", `{"last_song":37}`, `{"last_song":0}`))
  expect tab.is_visible("First Frost") and drawn_notes(tab) == "- - - - - la"
}

// Its marks are off the grid, on a starting note, or the same note twice.
const stray_work = `{"attempts":[[1,{"work":{`
  + `"tuned":[[{"row":9,"column":0},"do"],[{"row":2,"column":1},"re"]],`
  + `"penciled":[[{"icicle":{"row":0,"column":0}},["re","re"]],[{"slate":0},["mi","mi"]],[{"slate":9},["mi"]]],`
  + `"guessed_steps":[[{"row":0,"column":7},"same"]]}}]]}`

test "saved work that doesn't fit its song does no harm" {
  tab = saves.open_with(:songs, stray_work)
  expect drawn_notes(tab) == "- - - - - la" and tab.is_enabled("Hint")
  expect tab.name_of(player.icicle(1, 1)) == "Row 1, column 1: silent, penciled re"
  tab.click("Hint")
  thaw(tab, 1)
  expect player.is_thawed(tab)
}

test "a song can be finished even if nothing can be saved" {
  tab = open_tab("/")
  tab.set_storage_full(true)
  thaw(tab, 1)
  expect player.is_thawed(tab)
}
