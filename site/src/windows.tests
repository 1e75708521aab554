// The page in any window of at least 320 by 200. Song 1's answer is mi la, mi re, sol la.
import test_tabs { BrowserTab, css, open_blank_tab, wait }
import ./player { Ear, icicle, look_up, open_song }
import ./speaker { Speaker }

with test_tabs, Speaker = Ear {}

type Pointer = mouse | touch

fn open_window(width: Int, height: Int, pointer: Pointer) -> BrowserTab {
  tab = open_blank_tab()
  if pointer == :touch { tab.add_touch_screen() }
  tab.resize(width, height)
  tab.visit("/")
  tab
}

fn count_wide_enough(tab: BrowserTab, selector: Str) -> Int {
  tab.bounding_boxes(css(selector)).count(box => box.width >= 32.0)
}

test "song 1 can be thawed by taps in half of a phone's split screen" {
  set_time_limit(120s)
  tab = open_window(390, 380, :touch)
  expect count_wide_enough(tab, ".icicle") == 6 and count_wide_enough(tab, ".bird") == 2
  for (row, column, name) in [
    (1, 1, "mi"), (1, 2, "la"), (2, 1, "mi"), (2, 2, "re"), (3, 1, "sol"),
  ] {
    tab.tap(icicle(row, column))
    tab.tap(css(".note[data-note={name}]"))
  }

  expect look_up(tab, 1)[1] == "1. First Frost, thawed by ear"
}

// In Chromium, a click scrolls to its target, and fails if anything is over it.
test "every icicle, bird, bell and note of song 36 can be clicked in a zoomed window" {
  set_time_limit(120s)
  (width, height) = each((455, 217), (427, 240), (320, 200))
  tab = open_window(width, height, :mouse)
  open_song(tab, 36)
  expect count_wide_enough(tab, ".icicle") == 24 and count_wide_enough(tab, ".bird") == 4
  for row in 1..=6 {
    tab.click("Ring the chord of row {row}")
    for column in 1..=4 {
      tab.click(icicle(row, column))
      expect tab.attribute(icicle(row, column), "aria-current") == some("true")
    }
  }

  for column in 1..=4 { tab.click("Whistle the steps of column {column}") }
  for name in ["do", "re", "mi", "sol", "la"] {
    player.press_note(tab, name)
    expect player.drawn_notes(tab).ends_with(name)
  }
}

test "where the notes wait below the grid, Hint shows both its icicle and its words" {
  set_time_limit(120s)
  (width, height, pointer) = each((320, 200, Pointer.mouse), (390, 380, :touch))
  tab = open_window(width, height, pointer)
  open_song(tab, 30)
  for _ in 0..2 {
    tab.click("Hint")
    wait(1s)
    (chosen, words) = (tab.bounding_box(icicle(3, 1)), tab.bounding_box(css("#coach")))

    // A page scrolls by whole pixels.
    expect chosen.y > -1.0 and chosen.y + chosen.height <= words.y
    expect words.y + words.height <= F64(height)
  }
}

test "on a touch phone on its side, a hint, la and Start over are whole" {
  set_time_limit(120s)
  (width, height) = each((844, 390), (568, 320), (915, 412))
  tab = open_window(width, height, :touch)
  open_song(tab, 19)
  for _ in 0..2 { tab.tap("Hint") }
  wait(1s)
  expect player.coach(tab).ends_with("So row 1, column 4 is sol.")
  for target in [css("#coach"), css(".note[data-note=la]"), "Start over"] {
    box = tab.bounding_box(target)
    expect box.x >= 0.0 and box.x + box.width <= F64(width)
    expect box.y >= 0.0 and box.y + box.height <= F64(height)
  }

  expect not tab.overflows_horizontally(css("html, #coach"))
}
