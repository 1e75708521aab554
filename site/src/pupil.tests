// Steps that the practice room's tests share.
import test_tabs { BrowserTab, css, open_blank_tab }
import ./lessons { Drill, Lesson }

pub const save_key = "icicle-choir-practice"

// Opens the page with these streaks saved.
pub fn open_with(streaks: [(Drill, Int)]) -> BrowserTab {
  pairs = streaks.map(((drill, streak)) => "[\"{drill.name}\",{streak}]").join(",")
  tab = open_blank_tab()
  tab.store(:local, save_key, "\{\"streaks\":[{pairs}]}")
  tab.visit("/")
  tab
}

pub fn lesson_button(lesson: Lesson) -> Text { css("#lesson-{lesson.name}") }
pub fn is_in_room(tab: BrowserTab) -> Bool { tab.count(css(".room")) == 1 }
pub fn tallies(tab: BrowserTab) -> List<Text> { tab.texts(css(".lesson small")) }

// The streaks above 0 that are drawn under the lessons.
pub fn drawn_streaks(tab: BrowserTab) -> List<(Drill, Int)> {
  expect tab.count(css(".sound")) == 33
  Drill.all
    .map(drill => (drill, tab.count(css("#sound-{drill.name} .won"))))
    .filter(((_, streak)) => streak > 0)
}
