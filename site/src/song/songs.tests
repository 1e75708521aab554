// Every song on the page, against its sheet. The other page tests mostly use the first song, which
// is too small to show a slip in a later row or column.
import test_tabs { BrowserTab, css }
import ../shared/score { Sound }
import ../shared/songbook { Song, song_count }
import ../shared/speaker { Speaker }
import ../testing/player { Ear, drawn_notes, icicle, is_thawed, last_heard, thaw, tune }
import ../testing/saves
import ../testing/sheets { Sheet, chime, sheet_for }

with test_tabs, Speaker = Ear {}

fn open_at(song: Song) -> (BrowserTab, Sheet) {
  (saves.open_with(:songs, "\{\"last_song\":{song}\}"), sheet_for(song))
}

test "every bell rings its own row's chord, and every bird whistles its own column" {
  set_time_limit(120s)
  (tab, sheet) = open_at(each(1..=song_count))
  for row in 0..sheet.rows() {
    bell = "Ring the chord of row {row + 1}"
    tab.click(bell)
    expect last_heard() == [sheet.chord(row).map(chime)]
    expect tab.name_of(css(".calling")) == bell and tab.count(css(".singing, .ringing")) == 0
  }

  for column in 0..sheet.columns() {
    bird = "Whistle the steps of column {column + 1}"
    tab.click(bird)
    expect last_heard() == sheet.whistle(column)
    expect tab.name_of(css(".calling")) == bird and tab.count(css(".singing, .ringing")) == 0
  }
}

test "every song shows just its starting notes, until its clues are written beside their places" {
  set_time_limit(120s)
  (tab, sheet) = open_at(each(1..=song_count))
  starts = sheet.grid.flat_map(row => row.map(word => if word.ends_with("*") {
    word.replace("*", "")
  } else {
    "-"
  }))

  expect tab.texts(css("hgroup h2")) == [sheet.title] and drawn_notes(tab) == starts.join(" ")
  expect tab.count(css(".tag b")) == 0

  // Nor does a screen reader or a tooltip give a clue away.
  tags = sheet.rows() + (sheet.rows() - 1) * sheet.columns()
  expect tab.count(css(".tag[aria-label$=': blank']")) == tags
  expect tab.count(css(".grid [title], .grid [data-tip]:not(.echo)")) == 0

  tab.click("Written clues")
  for row in 0..sheet.rows() {
    expect tab.texts(css("#slate-{row} b")) == sheet.chord(row).map(note => "{note.name}")
  }

  for column in 0..sheet.columns() {
    for row, step in sheet.steps(column) {
      expect tab.texts(css("#step-{row + 1}-{column}")) == [step.name]
    }
  }

  expect drawn_notes(tab) == starts.join(" ")
}

test "in the largest grid, the keys play the clues of whichever icicle is selected" {
  set_time_limit(120s)
  (tab, sheet) = open_at(36)
  for row in 0..sheet.rows() {
    for column in 0..sheet.columns() {
      tab.click(icicle(row + 1, column + 1))
      tab.press("c")
      expect last_heard() == [sheet.chord(row).map(chime)]
      tab.press("w")
      expect last_heard() == sheet.whistle(column)
    }
  }
}

test "in the largest grid, each ear plays its own row or column" {
  set_time_limit(120s)
  (tab, sheet) = open_at(36)
  thaw(tab, 36)
  expect is_thawed(tab)
  for row in 0..sheet.rows() {
    tab.click("Hear your row {row + 1}")
    expect last_heard() == [sheet.row_notes(row).map(chime)]
  }

  for column in 0..sheet.columns() {
    tab.click("Hear your column {column + 1}")
    expect last_heard()
      == List<List<Sound>>.filled_by(sheet.rows(), row => [chime(sheet.note(row, column))])
  }
}

test "each bell hangs beside its own row, and each bird sits over its own column" {
  set_time_limit(120s)
  (tab, sheet) = open_at(36)
  for row in 0..sheet.rows() {
    bell = tab.bounding_box("Ring the chord of row {row + 1}")
    ice = tab.bounding_box(icicle(row + 1, 1))
    expect ice.y < bell.y + bell.height / 2.0 < ice.y + ice.height
  }

  for column in 0..sheet.columns() {
    bird = tab.bounding_box("Whistle the steps of column {column + 1}")
    ice = tab.bounding_box(icicle(1, column + 1))
    expect ice.x < bird.x + bird.width / 2.0 < ice.x + ice.width
  }
}

test "in the largest grid, a wrong last note marks the last bell and the last bird, and no other" {
  set_time_limit(120s)
  (tab, sheet) = open_at(36)
  tune(tab, 6, 4, "re")
  for row in 0..sheet.rows() {
    for column, note in sheet.row_notes(row) {
      if (row, column) != (5, 3) { tune(tab, row + 1, column + 1, note.name) }
    }
  }

  expect tab.name_of(css(".bell.unmatched")).starts_with("Ring the chord of row 6,")
  expect tab.name_of(css(".bird.unmatched")).starts_with("Whistle the steps of column 4,")
  expect player.coach(tab).starts_with("Not yet: 2 clues")
}
