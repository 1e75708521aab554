// Steps that the page tests share. Rows and columns count from 1, as they do on the page.
import test_tabs { BrowserTab, css }
import ./sheets { sheet_for }
import ../shared/score { Score, Sound }
import ../shared/songbook { Song }
import ../shared/speaker { Speaker }

// Only Chromium aims a pointer and moves the focus as a real browser does. A test that measures
// anything is run there, and not in the simulated browser.
pub fn use_chromium(tab: BrowserTab) { _ = tab.bounding_box(css("h1")) }

// Presses each of the keys, as in "down 3 ctrl+z".
pub fn press_all(tab: BrowserTab, keys: Str) {
  for key in keys.split(' ') { tab.press(key) }
}

pub fn icicle(row: Int, column: Int) -> Text { css("#icicle-{row - 1}-{column - 1}") }

pub fn press_note(tab: BrowserTab, name: Str) { tab.click(css(".note[data-note={name}]")) }

pub fn tune(tab: BrowserTab, row: Int, column: Int, name: Str) {
  tab.click(icicle(row, column))
  press_note(tab, name)
}

// The note that's drawn on each icicle, in reading order, with a dash for one that's silent.
pub fn drawn_notes(tab: BrowserTab) -> Text {
  tab.texts(css(".icicle > svg")).map(name => if name.is_empty() { "-" } else { name }).join(" ")
}

// This stands in for the synthesizer. Tests read the calls that were made to it.
pub data Ear {}

pub Ear is Speaker {
  fn play(self, _score: Score) {}
  fn hush(self) {}
}

// The sounds of each beat in the latest score, or in one that many `before` it.
pub fn last_heard(before: Int = 0) -> List<List<Sound>> {
  calls = Speaker.play.calls
  call = calls.get(calls.size - 1 - before) else return []
  call.args.score.map(beat => beat.sounds)
}

// Leaves the first song one note from the end: row 3, column 1 is sol.
pub fn almost_thaw_first_song(tab: BrowserTab) {
  tune(tab, 1, 1, "mi")
  tune(tab, 1, 2, "la")
  tune(tab, 2, 1, "mi")
  tune(tab, 2, 2, "re")
}

// Tunes every icicle of the song that's open.
pub fn thaw(tab: BrowserTab, song: Song) {
  sheet = sheet_for(song)
  for row in 0..sheet.rows() {
    for column, note in sheet.row_notes(row) { tune(tab, row + 1, column + 1, note.name) }
  }
}

pub fn freeze_again(tab: BrowserTab) {
  tab.click("Freeze it again")
  tab.click("Freeze it")
}

pub fn is_thawed(tab: BrowserTab) -> Bool { tab.count(css(".dawn")) == 1 }

pub fn open_song(tab: BrowserTab, song: Int) {
  tab.click("Songbook")
  tab.click(css("#song-{song}"))
}

// The songbook's tally, and what it says about one song.
pub fn look_up(tab: BrowserTab, song: Int) -> List<Text> {
  tab.click("Songbook")
  lines = tab.texts(css("#tally")) + [tab.name_of(css("#song-{song}"))]
  tab.click("Close")
  lines
}

pub fn coach(tab: BrowserTab) -> Text { tab.texts(css("#coach")).join("") }

pub fn tells_of_damage(tab: BrowserTab) -> Bool {
  tab.is_visible("Some of your saved progress couldn't be read.")
}
