// Closing something once too often never costs a star.
import test_tabs { BrowserTab, css, open_tab, wait }
import ./player { Ear, look_up, thaw }
import ./speaker { Speaker }

with test_tabs, Speaker = Ear {}

// Clicks wherever the pointer is, on whatever is there by now.
fn click_here(tab: BrowserTab) {
  tab.pointer_down()
  tab.pointer_up()
  wait(2s)
}

fn has_had_help(tab: BrowserTab) -> Bool {
  tab.is_checked("Written clues") or tab.count(css(".tone-hint")) > 0
}

test "a second click where Close was costs no star, and the switch still takes one press" {
  set_time_limit(120s)
  tab = open_tab("/")
  (width, height) = each((1366, 768), (1440, 900), (1536, 730))
  tab.resize(width, height)
  tab.set_frame_rate(4)
  for opener in ["Practice", "Songbook", "How to play"] {
    tab.click(opener)
    wait(1s)
    _ = tab.bounding_box("Close")
    tab.hover("Close")
    click_here(tab)
    expect tab.count(css("dialog")) == 0
    click_here(tab)
    expect not has_had_help(tab)
  }

  thaw(tab, 1)
  tab.click("Next song")
  tab.click("Written clues")
  expect tab.is_checked("Written clues")
  thaw(tab, 2)
  expect look_up(tab, 1) == ["2 of 36 thawed, 1 by ear", "1. First Frost, thawed by ear"]
}
