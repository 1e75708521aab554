// The page's two saves, as the browser holds them.
import test_tabs { BrowserTab, open_blank_tab }

// These keys aren't taken from the page's own code, so that the tests notice if one changes.
pub table Save | key: Str {
  songs        | "icicle-choir"
  streaks      | "icicle-choir-practice"
}

// Opens the page with this text saved.
pub fn open_with(save: Save, saved: Str) -> BrowserTab {
  tab = open_blank_tab()
  overwrite(tab, save, saved)
  tab.visit("/")
  tab
}

pub fn text(tab: BrowserTab, save: Save) -> Text {
  tab.stored(:local, save.key) else panic("nothing is saved")
}

pub fn kept_aside(tab: BrowserTab, save: Save) -> Text? { tab.stored(:local, "{save.key}.unread") }

// The page hears of this as it would of another tab's save, unless it's to miss it.
pub fn overwrite(tab: BrowserTab, save: Save, saved: Str?, is_heard: Bool = true) {
  tab.store(:local, save.key, saved, is_heard: is_heard)
}

// None of these is a note, a song or an award.
pub const junk: List<Text> = [
  `"fa"`,
  `99`,
  `-1`,
  `1.5`,
  `1e999`,
  `null`,
  `[[]]`,
  `{"row":1,"row":2}`,
  "[".repeat(300) + "]".repeat(300),
]
