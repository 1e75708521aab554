// Closing something once too often never costs a star.
import random
import test_tabs { BoundingBox, BrowserTab, css, open_tab, wait }
import ./shared/speaker { Speaker }
import ./testing/player { Ear, icicle, look_up, thaw }

with test_tabs, Speaker = Ear {}

// Clicks wherever the pointer is, on whatever is there by now.
fn click_here(tab: BrowserTab) {
  tab.pointer_down()
  tab.pointer_up()
  wait(2s)
}

fn has_had_help(tab: BrowserTab) -> Bool {
  tab.is_checked("Written clues") or tab.count(css(".tone-hint")) > 0
}

test "a second click where Close was costs no star, and the switch still takes one press" {
  set_time_limit(120s)
  tab = open_tab("/")
  player.use_chromium(tab)
  (width, height) = each((1366, 768), (1440, 900), (1536, 730))
  tab.resize(width, height)
  tab.set_frame_rate(4)
  for opener in ["Practice", "Songbook", "How to play"] {
    tab.click(opener)
    wait(1s)
    tab.hover("Close")
    click_here(tab)
    expect tab.count(css("dialog")) == 0
    click_here(tab)
    expect not has_had_help(tab)
  }

  thaw(tab, 1)
  tab.click("Next song")
  tab.click("Written clues")
  expect tab.is_checked("Written clues")
  thaw(tab, 2)
  expect look_up(tab, 1) == ["2 of 36 thawed, 1 by ear", "1. First Frost, thawed by ear"]
}

// A click there may choose a song, or close the dialog by being outside it.
test "a click that closes a dialog right over Hint or the switch can be repeated at no cost" {
  set_time_limit(120s)
  tab = open_tab("/")
  tab.set_frame_rate(4)
  (control, opener) = (each("Written clues", "Hint"), each("Songbook", "How to play"))
  var rng = random.new(1), closings = 0
  while closings < 3 {
    tab.resize(rng.between(320, 1900), rng.between(600, 1000))
    box = tab.bounding_box(control)
    tab.click(opener)
    wait(1s)
    frame = tab.bounding_box(css("dialog"))

    // This keeps clear of a button's round corners, which aren't part of it.
    (x, y) = (box.x + box.width * rng.float(), box.y + box.height / 2.0)
    tab.point_at(css("dialog"), x - frame.x, y - frame.y)
    click_here(tab)
    if tab.count(css("dialog")) == 0 {
      closings += 1
      click_here(tab)
    }

    tab.press("escape")
    expect not has_had_help(tab)
  }

  // Someone who meant it only has to click again.
  click_here(tab)
  expect has_had_help(tab)
}

test "a second click where Freeze it was doesn't cost the fresh attempt its star" {
  set_time_limit(120s)
  tab = open_tab("/")
  tab.resize(320, 200)
  thaw(tab, 1)
  tab.click("Freeze it again")
  wait(1s)
  button = tab.bounding_box("Freeze it")
  (x, y) = (button.x + 10.0, button.y + button.height - 10.0)
  tab.point_at("Freeze it", x - button.x, y - button.y)
  click_here(tab)
  expect tab.bounding_box("Hint").overlaps(BoundingBox { x, y, width: 1.0, height: 1.0 })
  click_here(tab)
  expect not has_had_help(tab)
}

// Opens "How to play", and closes it by a click outside it, at this point of the window.
fn close_help_at(tab: BrowserTab, x: F64, y: F64) {
  tab.click("How to play")
  wait(1s)
  frame = tab.bounding_box(css("dialog"))
  tab.point_at(css("dialog"), x - frame.x, y - frame.y)
  click_here(tab)
  expect tab.count(css("dialog")) == 0
}

fn click_page_at(tab: BrowserTab, x: F64, y: F64) {
  tab.point_at(css(".page"), x, y)
  click_here(tab)
}

// Returns the tab, and the point on the left of the switch where "How to play" was closed.
fn close_help_over_the_switch() -> (BrowserTab, F64, F64) {
  tab = open_tab("/")
  tab.resize(1366, 768)
  tab.set_frame_rate(4)
  switch = tab.bounding_box(css("[role=switch]"))
  (x, y) = ((switch.x + 3.0).round(), (switch.y + switch.height / 2.0).round())
  close_help_at(tab, x, y)
  (tab, x, y)
}

test "a click repeats the one that closed a dialog from 12 pixels away, but not from 13" {
  set_time_limit(120s)
  (tab, x, y) = close_help_over_the_switch()
  (pixels, is_taken) = each((12.0, false), (13.0, true))
  click_page_at(tab, x + pixels, y)
  expect tab.is_checked("Written clues") == is_taken
}

test "after a click on an icicle, the very spot that closed a dialog can be clicked" {
  set_time_limit(120s)
  (tab, x, y) = close_help_over_the_switch()
  tab.click(icicle(1, 2))
  click_page_at(tab, x, y)
  expect tab.is_checked("Written clues")
}

test "H gives a hint straight after a click has closed a dialog" {
  set_time_limit(120s)
  (tab, _, _) = close_help_over_the_switch()
  tab.press("h")
  expect tab.count(css(".tone-hint")) == 1
}

// The owner has accepted these last two as limits.
test "the first click on Hint is dropped where a dialog was last clicked, if Escape closed it" {
  set_time_limit(120s)
  tab = open_tab("/")
  tab.resize(390, 700)
  tab.set_frame_rate(4)
  hint = tab.bounding_box("Hint")
  tab.click("How to play")
  wait(1s)
  frame = tab.bounding_box(css("dialog"))
  tab.point_at(css("dialog"), hint.x + hint.width / 2.0 - frame.x, hint.y + 5.0 - frame.y)
  click_here(tab)
  expect tab.count(css("dialog")) == 1
  tab.press("escape")
  for is_taken in [false, true] {
    click_here(tab)
    expect has_had_help(tab) == is_taken
  }
}

test "Enter on Hint is dropped after a dialog is closed in the top left corner, and one click more" {
  set_time_limit(120s)
  tab = open_tab("/")
  tab.set_frame_rate(4)
  close_help_at(tab, 5.0, 5.0)
  for is_taken in [false, true] {
    tab.click(icicle(1, 2))
    tab.press_in("Hint", "enter")
    expect has_had_help(tab) == is_taken
  }
}
