// In a question, Enter does Check and then Next, unless the player has tabbed to another button.
import test_tabs { BrowserTab, css, open_tab, wait }
import ./hat { Hat }
import ./player { Ear, last_heard }
import ./pupil { RiggedHat, begin, drawn_streaks, heading, pick, picked, verdict }
import ./speaker { Speaker }

with test_tabs, Speaker = Ear {}, Hat = RiggedHat {}

// Only Chromium moves the focus as a mouse does, and measuring something takes a test there.
fn open_in_chromium() -> BrowserTab {
  tab = open_tab("/")
  _ = tab.bounding_box(css("h1"))
  tab
}

test "Enter checks and moves on after clicks on notes, Play it again and Hear yours" {
  set_time_limit(120s)
  tab = open_in_chromium()
  begin(tab, :do_mi)
  pick(tab, "do mi")
  tab.click("Play it again")
  tab.press("enter")
  expect verdict(tab) == ["Right", "The chord was do and mi."]
  tab.click("Hear yours")
  tab.press("enter")
  expect heading(tab)[0] == "Question 2 of 10" and picked(tab) == []
  tab.click("Lessons")
  expect drawn_streaks(tab) == [(:do_mi, 1)]
}

test "Enter goes on working after a double click on Check or Next" {
  set_time_limit(120s)
  tab = open_in_chromium()
  begin(tab, :do)
  tab.press("1")
  tab.double_click("Check")
  expect tab.stored(:local, pupil.save_key)?.contains(`["do",1]`) == some(true)
  tab.press("enter")
  expect heading(tab)[0] == "Question 2 of 10"
  for key in ["1", "enter"] { tab.press(key) }
  tab.double_click("Next")
  expect heading(tab)[0] == "Question 3 of 10" and tab.is_focused("Check")
  for key in ["1", "enter"] { tab.press(key) }
  expect verdict(tab) == ["Right", "The note was do."]
}

test "Enter and Space still press a note that was reached with Tab" {
  set_time_limit(120s)
  tab = open_in_chromium()
  begin(tab, :do)
  if each(false, true) { tab.click("Play it again") }
  while not tab.is_focused(css(".room [data-note=re]")) { tab.press("shift+tab") }
  tab.press("enter")
  expect last_heard() == [[:chime(200)]] and picked(tab) == ["re"]
  expect verdict(tab) == ["Pick the note that you hear."]
  tab.press("space")
  expect picked(tab) == []
}
