// A finished grid is cleared only after the player has agreed to it.
import test_tabs { BrowserTab, css, open_tab }
import ../shared/speaker { Speaker }
import ../testing/player { Ear, drawn_notes, is_thawed, look_up, thaw }
import ../testing/saves

with test_tabs, Speaker = Ear {}

fn is_asking(tab: BrowserTab) -> Bool { tab.count(css("dialog")) == 1 }

test "Freeze it again asks first, and only Freeze it begins a fresh attempt" {
  tab = open_tab("/")
  tab.click("Written clues")
  thaw(tab, 1)
  tab.click("Freeze it again")
  expect tab.is_visible(
    "The grid and its pencil notes will be cleared. The songbook keeps your award."
  )
  expect tab.texts(css("dialog button")) == ["Keep it", "Freeze it"] and tab.is_focused("Keep it")
  plays = Speaker.play.calls.size
  tab.press("c")
  expect Speaker.play.calls.size == plays
  tab.press("escape")
  expect is_thawed(tab) and not is_asking(tab)
  tab.reload()
  expect is_thawed(tab)

  player.freeze_again(tab)
  expect drawn_notes(tab) == "- - - - - la"
  expect not tab.is_checked("Written clues") and tab.count(css(".tag b")) == 0
  expect look_up(tab, 1)[1] == "1. First Frost, thawed"
  thaw(tab, 1)
  expect look_up(tab, 1)[1] == "1. First Frost, thawed by ear"
}

test "every other way out of the question changes nothing, and gives the keys back" {
  tab = open_tab("/")
  thaw(tab, 1)
  saved = saves.text(tab, :songs)
  tab.click("Freeze it again")
  match each(0..4) {
    0 => tab.click("Keep it")
    1 => tab.press("enter")
    2 => tab.press("escape")
    else => tab.reload()
  }

  expect is_thawed(tab) and not is_asking(tab) and saves.text(tab, :songs) == saved
  plays = Speaker.play.calls.size
  tab.press("c")
  expect Speaker.play.calls.size == plays + 1
  tab.click("Freeze it again")
  expect is_asking(tab)
}

test "no key of the game does anything while it asks, wherever the player has clicked" {
  set_time_limit(120s)
  tab = open_tab("/")
  thaw(tab, 1)
  tab.click("Freeze it again")
  player.use_chromium(tab)
  place = each(0..3)
  if place > 0 {
    tab.point_at(css("dialog"), if place == 1 { 5.0 } else { -50.0 }, 20.0)
    tab.pointer_down()
    tab.pointer_up()
  }

  plays = Speaker.play.calls.size
  player.press_all(tab, "1 2 3 4 5 up right c shift+c w shift+w s p l h backspace ctrl+z")
  expect Speaker.play.calls.size == plays and is_asking(tab) and is_thawed(tab)
}

test "the question goes if another tab freezes the song first, so it can't clear a later grid" {
  (first, second) = (open_tab("/"), open_tab("/"))
  thaw(first, 1)
  first.click("Freeze it again")
  expect is_asking(first)
  player.freeze_again(second)
  expect not is_asking(first)
  thaw(second, 1)
  expect is_thawed(first) and not is_asking(first)
}

test "a double click on Freeze it again doesn't answer the question, on any screen" {
  set_time_limit(120s)
  tab = open_tab("/")
  (width, height) = each((320, 400), (320, 568), (568, 320), (740, 360))
  tab.resize(width, height)
  thaw(tab, 1)
  tab.double_click("Freeze it again")
  expect is_thawed(tab) and is_asking(tab)
  box = tab.bounding_box(css("dialog"))
  expect box.x >= 0.0 and box.x + box.width <= F64(width)
  expect box.y >= 0.0 and box.y + box.height <= F64(height)
}
