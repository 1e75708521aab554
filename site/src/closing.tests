// Closing something once too often never costs a star.
import random
import test_tabs { BoundingBox, BrowserTab, css, open_tab, wait }
import ./player { Ear, look_up, thaw }
import ./speaker { Speaker }

with test_tabs, Speaker = Ear {}

// Clicks wherever the pointer is, on whatever is there by now.
fn click_here(tab: BrowserTab) {
  tab.pointer_down()
  tab.pointer_up()
  wait(2s)
}

fn has_had_help(tab: BrowserTab) -> Bool {
  tab.is_checked("Written clues") or tab.count(css(".tone-hint")) > 0
}

test "a second click where Close was costs no star, and the switch still takes one press" {
  set_time_limit(120s)
  tab = open_tab("/")
  player.use_chromium(tab)
  (width, height) = each((1366, 768), (1440, 900), (1536, 730))
  tab.resize(width, height)
  tab.set_frame_rate(4)
  for opener in ["Practice", "Songbook", "How to play"] {
    tab.click(opener)
    wait(1s)
    tab.hover("Close")
    click_here(tab)
    expect tab.count(css("dialog")) == 0
    click_here(tab)
    expect not has_had_help(tab)
  }

  thaw(tab, 1)
  tab.click("Next song")
  tab.click("Written clues")
  expect tab.is_checked("Written clues")
  thaw(tab, 2)
  expect look_up(tab, 1) == ["2 of 36 thawed, 1 by ear", "1. First Frost, thawed by ear"]
}

// A click there may choose a song, or close the dialog by being outside it.
test "a click that closes a dialog right over Hint or the switch can be repeated at no cost" {
  set_time_limit(120s)
  tab = open_tab("/")
  tab.set_frame_rate(4)
  (control, opener) = (each("Written clues", "Hint"), each("Songbook", "How to play"))
  var rng = random.new(1), closings = 0
  while closings < 3 {
    tab.resize(rng.between(320, 1900), rng.between(600, 1000))
    box = tab.bounding_box(control)
    tab.click(opener)
    wait(1s)
    frame = tab.bounding_box(css("dialog"))

    // This keeps clear of a button's round corners, which aren't part of it.
    (x, y) = (box.x + box.width * rng.float(), box.y + box.height / 2.0)
    tab.point_at(css("dialog"), x - frame.x, y - frame.y)
    click_here(tab)
    if tab.count(css("dialog")) == 0 {
      closings += 1
      click_here(tab)
    }

    tab.press("escape")
    expect not has_had_help(tab)
  }

  // Someone who meant it only has to click again.
  click_here(tab)
  expect has_had_help(tab)
}

test "a second click where Freeze it was doesn't cost the fresh attempt its star" {
  set_time_limit(120s)
  tab = open_tab("/")
  tab.resize(320, 200)
  thaw(tab, 1)
  tab.click("Freeze it again")
  wait(1s)
  button = tab.bounding_box("Freeze it")
  (x, y) = (button.x + 10.0, button.y + button.height - 10.0)
  tab.point_at("Freeze it", x - button.x, y - button.y)
  click_here(tab)
  expect tab.bounding_box("Hint").overlaps(BoundingBox { x, y, width: 1.0, height: 1.0 })
  click_here(tab)
  expect not has_had_help(tab)
}
