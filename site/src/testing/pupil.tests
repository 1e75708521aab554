// Steps that the practice room's tests share.
import test_tabs { BrowserTab, css }
import ./saves
import ../room/hat { Hat }
import ../room/lessons { Drill, Lesson }

pub fn open_with_streaks(streaks: [(Drill, Int)]) -> BrowserTab {
  pairs = streaks.map(((drill, streak)) => "[\"{drill.name}\",{streak}]").join(",")
  saves.open_with(:streaks, "\{\"streaks\":[{pairs}]}")
}

pub fn song_button() -> Text { css("#this-song > button") }
pub fn lesson_button(lesson: Lesson) -> Text { css("#lesson-{lesson.name}") }
pub fn is_in_room(tab: BrowserTab) -> Bool { tab.count(css(".room")) == 1 }
pub fn tallies(tab: BrowserTab) -> List<Text> { tab.texts(css(".lesson small")) }

// The streaks above 0 that are drawn under the lessons.
pub fn drawn_streaks(tab: BrowserTab) -> List<(Drill, Int)> {
  expect tab.count(css(".lesson + .sounds .sound")) == 33
  Drill.all
    .map(drill => (drill, tab.count(css("#sound-{drill.name} .won"))))
    .filter(((_, streak)) => streak > 0)
}

// This stands in for chance. Tests say what's asked, and read the tickets that it was given.
pub data RiggedHat {}

pub RiggedHat is Hat {
  fn draw(self, tickets: List<Drill>) -> Drill { tickets[0] }
}

// Each sound that had tickets in the latest draw, and how many.
pub fn last_tickets() -> List<(Drill, Int)> {
  tickets = Hat.draw.calls[Hat.draw.calls.size - 1].args.tickets
  Drill.all
    .filter(drill => tickets.has(drill))
    .map(drill => (drill, tickets.count(ticket => ticket == drill)))
}

// Begins a round, from the song or from the list of lessons.
pub fn begin(tab: BrowserTab, first: Drill) {
  if not is_in_room(tab) { tab.click("Practice") }
  Hat.draw.answer_next(first)
  tab.click(lesson_button(first.lesson))
}

pub fn go_on(tab: BrowserTab, next: Drill) {
  Hat.draw.answer_next(next)
  tab.click("Next")
}

// Presses each of the notes or whistles, as in "do mi".
pub fn pick(tab: BrowserTab, names: Str) {
  for name in names.split(' ') { tab.click(css(".question [aria-pressed]", text: name)) }
}

pub fn answer(tab: BrowserTab, given: Drill) {
  pick(tab, given.name.replace("_", " "))
  tab.click("Check")
}

pub fn picked(tab: BrowserTab) -> List<Text> { tab.texts(css(".question [aria-pressed=true]")) }
pub fn lit(tab: BrowserTab) -> List<Text> { tab.texts(css(".room .ringing")) }
pub fn verdict(tab: BrowserTab) -> List<Text> { tab.texts(css("#verdict > *")) }
pub fn heading(tab: BrowserTab) -> List<Text> { tab.texts(css(".question hgroup > *")) }
