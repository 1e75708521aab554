// In a question, Enter does Check and then Next, unless the player has tabbed to another button.
import test_tabs { BrowserTab, css, open_tab, wait }
import ./hat { Hat }
import ./lessons { Drill, Lesson }
import ../shared/speaker { Speaker }
import ../testing/player { Ear, last_heard }
import ../testing/pupil { RiggedHat, begin, drawn_streaks, heading, pick, picked, verdict }
import ../testing/saves

with test_tabs, Speaker = Ear {}, Hat = RiggedHat {}

fn open_in_chromium() -> BrowserTab {
  tab = open_tab("/")
  player.use_chromium(tab)
  tab
}

test "Enter checks and moves on after clicks on notes, Play it again and Hear yours" {
  set_time_limit(120s)
  tab = open_in_chromium()
  begin(tab, :do_mi)
  pick(tab, "do mi")
  tab.click("Play it again")
  tab.press("enter")
  expect verdict(tab) == ["Right", "The chord was do and mi."]
  tab.click("Hear yours")
  tab.press("enter")
  expect heading(tab)[0] == "Question 2 of 10" and picked(tab) == []
  tab.click("Lessons")
  expect drawn_streaks(tab) == [(:do_mi, 1)]
}

test "Enter goes on working after a double click on Check or Next" {
  set_time_limit(120s)
  tab = open_in_chromium()
  begin(tab, :do)
  tab.press("1")
  tab.double_click("Check")
  expect saves.text(tab, :streaks).contains(`["do",1]`)
  tab.press("enter")
  expect heading(tab)[0] == "Question 2 of 10"
  player.press_all(tab, "1 enter")
  tab.double_click("Next")
  expect heading(tab)[0] == "Question 3 of 10" and tab.is_focused("Check")
  player.press_all(tab, "1 enter")
  expect verdict(tab) == ["Right", "The note was do."]
}

test "Enter and Space still press a note that was reached with Tab" {
  set_time_limit(120s)
  tab = open_in_chromium()
  begin(tab, :do)
  if each(false, true) { tab.click("Play it again") }
  while not tab.is_focused(css(".room [data-note=re]")) { tab.press("shift+tab") }
  tab.press("enter")
  expect last_heard() == [[:chime(200)]] and picked(tab) == ["re"]
  expect verdict(tab) == ["Pick the note that you hear."]
  tab.press("space")
  expect picked(tab) == []
}

type Gesture = click | double_click | tap

// A disabled button or a bare spot can be pressed too, so this goes by place.
fn make(tab: BrowserTab, gesture: Gesture, target: Str, share_across: F64) {
  // It has to work even if the player had tabbed away before.
  tab.press("shift+tab")
  wait(1s)
  x = share_across * tab.bounding_box(target).width
  match gesture {
    :click | :double_click => {
      tab.point_at(target, x, 10.0)
      for _ in 0..if gesture == :click { 1 } else { 2 } {
        tab.pointer_down()
        tab.pointer_up()
      }
    }
    :tap => {
      tab.finger_down(target, x, 10.0)
      tab.finger_up()
    }
  }
}

test "wherever a question was last clicked or tapped, Enter does Check and then Next" {
  set_time_limit(120s)
  (gesture, asked) = each((Gesture.click, Drill.do_mi), (:double_click, :higher), (:tap, :do))
  tab = open_in_chromium()
  tab.set_frame_rate(4)
  begin(tab, asked)
  anywhere: List<Text> = [
    ".room > header",
    ".floor",
    "#verdict",
    ".teacher",
    ".question [aria-pressed]:first-child",
  ]

  // The right of the last row is Next, and its left is Check, each while it's disabled.
  before_check = anywhere + [".onward", ".question h3"]
  after_check = anywhere + [".onward", ".replays > :first-child"]
  for i in 0..before_check.size {
    make(tab, gesture, css(before_check[i]), share_across: 0.9)
    if picked(tab).is_empty() { tab.press("1") }
    if asked == :do_mi { tab.press("3") }
    tab.press("enter")
    expect verdict(tab)[0] == "Right"

    make(tab, gesture, css(after_check[i]), share_across: 0.1)
    Hat.draw.answer_next(asked)
    tab.press("enter")
    expect heading(tab)[0] == "Question {i + 2} of 10" and picked(tab) == []
  }
}

test "after a double click on a lesson, Enter checks its first question" {
  set_time_limit(120s)
  tab = open_in_chromium()
  lesson = each(Lesson.all)
  tab.click("Practice")
  tab.double_click(pupil.lesson_button(lesson))
  for key in 1..=lesson.picks_needed { tab.press("{key}") }
  tab.press("enter")
  expect tab.is_enabled("Next")
}

test "a click doesn't scroll a short window down to Check" {
  set_time_limit(120s)
  tab = open_tab("/")
  tab.resize(320, 200)
  begin(tab, :do)
  wait(1s)
  tab.hover("Play it again")
  (box, plays) = (tab.bounding_box("Play it again"), Speaker.play.calls.size)
  tab.click("Play it again")
  expect Speaker.play.calls.size == plays + 1 and tab.bounding_box("Play it again") == box
  expect tab.is_focused("Check") and tab.bounding_box("Check").y > 200.0
}
