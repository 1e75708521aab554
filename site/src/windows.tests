// How the page fits in a window, from 320 by 200 up. test/windows.py measures many more of them.
// Song 1's answer is mi la, mi re, sol la.
import random
import test_tabs { BrowserTab, css, open_blank_tab, open_tab, wait }
import ./room/hat { Hat }
import ./room/lessons { Drill }
import ./shared/speaker { Speaker }
import ./testing/player { Ear, icicle, look_up, open_song }
import ./testing/pupil { RiggedHat }
import ./testing/saves

with test_tabs, Speaker = Ear {}, Hat = RiggedHat {}

type Pointer = mouse | touch

fn open_window(width: Int, height: Int, pointer: Pointer) -> BrowserTab {
  tab = open_blank_tab()
  if pointer == :touch { tab.add_touch_screen() }
  tab.resize(width, height)
  tab.visit("/")
  tab
}

fn count_wide_enough(tab: BrowserTab, selector: Str) -> Int {
  tab.bounding_boxes(css(selector)).count(box => box.width >= 32.0)
}

type DeskPlace = below_the_window | on_the_bottom_edge | beside_the_grid

test "the desk changes its place at 568 and 961 pixels wide, and at 432 high" {
  set_time_limit(120s)
  tab = open_window(1280, 800, each(Pointer.all))
  tab.set_frame_rate(4)
  open_song(tab, 36)
  for (width, height, place) in [
    (567, 431, DeskPlace.below_the_window),
    (567, 432, :on_the_bottom_edge),
    (960, 1000, :on_the_bottom_edge),
    (568, 431, :beside_the_grid),
    (961, 1000, :beside_the_grid),
  ] {
    tab.resize(width, height)
    (desk, grid) = (tab.bounding_box(css(".desk")), tab.bounding_box(css(".grid")))
    expect tab.bounding_box(css(".page")).y == 0.0
    expect match place {
      :below_the_window => desk.y >= F64(height)
      :on_the_bottom_edge => desk.y >= 0.0 and (desk.y + desk.height - F64(height)).abs() < 0.5
      :beside_the_grid => desk.x >= grid.x + grid.width
    }
  }
}

test "song 1 can be thawed by taps in half of a phone's split screen" {
  set_time_limit(120s)
  tab = open_window(390, 380, :touch)
  expect count_wide_enough(tab, ".icicle") == 6 and count_wide_enough(tab, ".bird") == 2
  for (row, column, name) in [
    (1, 1, "mi"), (1, 2, "la"), (2, 1, "mi"), (2, 2, "re"), (3, 1, "sol"),
  ] {
    tab.tap(icicle(row, column))
    tab.tap(css(".note[data-note={name}]"))
  }

  expect look_up(tab, 1)[1] == "1. First Frost, thawed by ear"
}

// In Chromium, a click scrolls to its target, and fails if anything is over it.
test "every icicle, bird, bell and note of song 36 can be clicked in a zoomed window" {
  set_time_limit(120s)
  (width, height) = each((455, 217), (427, 240), (320, 200))
  tab = open_window(width, height, :mouse)
  open_song(tab, 36)
  expect count_wide_enough(tab, ".icicle") == 24 and count_wide_enough(tab, ".bird") == 4
  for row in 1..=6 {
    tab.click("Ring the chord of row {row}")
    for column in 1..=4 {
      tab.click(icicle(row, column))
      expect tab.attribute(icicle(row, column), "aria-current") == some("true")
    }
  }

  for column in 1..=4 { tab.click("Whistle the steps of column {column}") }
  for name in ["do", "re", "mi", "sol", "la"] {
    player.press_note(tab, name)
    expect player.drawn_notes(tab).ends_with(name)
  }
}

test "where the notes wait below the grid, Hint shows both its icicle and its words" {
  set_time_limit(120s)
  (width, height, pointer) = each((320, 200, Pointer.mouse), (390, 380, :touch))
  tab = open_window(width, height, pointer)
  open_song(tab, 30)
  for _ in 0..2 {
    tab.click("Hint")
    wait(1s)
    (chosen, words) = (tab.bounding_box(icicle(3, 1)), tab.bounding_box(css("#coach")))

    // A page scrolls by whole pixels.
    expect chosen.y > -1.0 and chosen.y + chosen.height <= words.y
    expect words.y + words.height <= F64(height)
  }
}

test "on a touch phone on its side, a hint, la and Start over are whole" {
  set_time_limit(120s)
  (width, height) = each((844, 390), (568, 320), (915, 412))
  tab = open_window(width, height, :touch)
  open_song(tab, 19)
  for _ in 0..2 { tab.tap("Hint") }
  wait(1s)
  expect player.coach(tab).ends_with("So row 1, column 4 is sol.")
  for target in [css("#coach"), css(".note[data-note=la]"), "Start over"] {
    box = tab.bounding_box(target)
    expect box.x >= 0.0 and box.x + box.width <= F64(width)
    expect box.y >= 0.0 and box.y + box.height <= F64(height)
  }

  expect not tab.overflows_horizontally(css("html, #coach"))
}

test "the largest grid fits across a phone, with its written clues whole" {
  set_time_limit(120s)
  tab = open_tab("/")
  (width, height) = each((320, 640), (390, 750), (740, 360))
  tab.resize(width, height)
  open_song(tab, 31)
  tab.click("Written clues")
  expect not tab.overflows_horizontally(css("html"))
  expect not tab.overflows_horizontally(css(".chord"))
  steps = tab.bounding_boxes(css(".step"))
  for i in 1..steps.size { expect not steps[i - 1].overlaps(steps[i]) }
}

test "a hint scrolls its icicle out from behind the desk" {
  tab = open_tab("/")
  tab.resize(360, 500)
  open_song(tab, 21)
  tab.click("Hint")
  wait(1s)
  box = tab.bounding_box(css(".icicle[aria-current]"))
  expect box.y >= 0.0 and box.y + box.height <= tab.bounding_box(css(".desk")).y
}

test "a hint's answer scrolls back to its icicle, after a trip up to the birds" {
  tab = open_tab("/")
  tab.resize(360, 500)
  open_song(tab, 21)
  tab.press("h")
  tab.scroll_by(css(".desk"), 0.0, -1000.0)
  tab.click("Whistle the steps of column 1")
  tab.press("h")
  wait(1s)
  box = tab.bounding_box(css(".icicle[aria-current]"))
  expect box.y >= 0.0 and box.y + box.height <= tab.bounding_box(css(".desk")).y
}

// This song has some of the longest explanations, which make the desk taller.
test "every press of Hint shows its whole icicle, wherever the page was scrolled to" {
  set_time_limit(120s)
  tab = open_tab("/")
  (width, height) = each((320, 568), (740, 360))
  tab.resize(width, height)
  tab.set_frame_rate(4)
  open_song(tab, 34)
  var rng = random.new(width)
  while not player.is_thawed(tab) {
    for _ in 0..rng.between(2, 3) {
      tab.scroll_by(css("#coach"), 0.0, F64(rng.between(-600, 600)))
      if rng.chance(0.5) { tab.press("h") } else { tab.click("Hint") }
      box = tab.bounding_box(css(".icicle[aria-current]"))

      // A page scrolls by whole pixels.
      expect box.y > -1.0 and box.y + box.height < F64(height + 1)
      expect not box.overlaps(tab.bounding_box(css(".desk")))
    }

    player.press_note(tab, player.coach(tab).cut_last(' ').1?.replace(".", "") else "")
  }
}

test "the message fits across a phone" {
  tab = saves.open_with(:songs, `{"last_song":99}`)
  tab.resize(320, 568)
  expect player.tells_of_damage(tab) and not tab.overflows_horizontally(css("html"))
}

test "the top bar is one row on a phone, and the room fits across it" {
  set_time_limit(120s)
  tab = open_tab("/")
  tab.resize(each(320, 360), 640)
  title = tab.bounding_box(css("h1"))
  expect tab.bounding_box("How to play").y < title.y + title.height
  tab.click("Practice")
  expect not tab.overflows_horizontally(css(".floor"))
}

test "the entry fits across a phone, with the longest title" {
  set_time_limit(120s)
  tab = open_tab("/")
  tab.resize(320, 640)
  open_song(tab, 32)
  player.thaw(tab, 32)
  tab.click("Practice")
  expect tab.count(css("#this-song li")) == 4 and not tab.overflows_horizontally(css(".floor"))
}

test "a question and its verdict fit a 360 by 640 phone, and nothing moves at Check" {
  set_time_limit(120s)
  (asked, given) = each(
    (Drill.sol, Drill.la),
    (:same, :higher),
    (:mi_sol_la, :do_re_mi),
    (:do_re_la, :do_mi_sol),
    (:re_mi_sol_la, :do_re_mi_sol),
  )
  tab = open_tab("/")
  tab.resize(360, 640)
  pupil.begin(tab, asked)
  wait(1s)
  before = tab.bounding_boxes(css(".question > *:not(#verdict)"))
  pupil.answer(tab, given)
  wait(1s)
  tab.scroll_by(css("#verdict"), 0.0, 500.0)
  expect tab.bounding_boxes(css(".question > *:not(#verdict)")) == before
  for box in tab.bounding_boxes(css(".room button, .question h3, #verdict > *, .mark")) {
    expect box.x >= 0.0
      and box.x + box.width <= 360.0
      and box.y >= 0.0
      and box.y + box.height <= 640.0
  }
}
