// Streaks across reloads and tabs.
import random
import test_tabs { css, open_tab }
import ./hat { Hat }
import ./lessons { Drill }
import ../shared/speaker { Speaker }
import ../testing/player { Ear }
import ../testing/pupil {
  RiggedHat, answer, begin, drawn_streaks, go_on, heading, is_in_room, open_with_streaks, pick,
}
import ../testing/saves

with test_tabs, Speaker = Ear {}, Hat = RiggedHat {}

test "two tabs' answers both count, and a reload drops an unchecked question" {
  (first, second) = (open_tab("/"), open_tab("/"))
  for tab in [first, second] { begin(tab, :do) }
  for tab in [first, second] { answer(tab, :do) }

  second.click("Lessons")
  expect drawn_streaks(second) == [(:do, 2)]
  go_on(first, :do)
  pick(first, "mi")
  first.reload()
  expect not is_in_room(first) and first.is_visible("First Frost")
  first.click("Practice")
  expect drawn_streaks(first) == [(:do, 2)] and drawn_streaks(second) == [(:do, 2)]
}

test "an answer keeps the streaks that its tab hasn't heard of" {
  tab = open_tab("/")
  begin(tab, :do)
  saves.overwrite(tab, :streaks, `{"streaks":[["do",1],["lower",3]]}`, is_heard: false)
  answer(tab, :do)
  tab.click("Lessons")
  expect drawn_streaks(tab) == [(:do, 2), (:lower, 3)]
}

test "leaving ends the round, and only its checked questions count, once each" {
  tab = open_with_streaks([(:mi, 2)])
  begin(tab, :do)
  pick(tab, "do")
  tab.double_click("Check")
  tab.press_in("Check", "enter")
  go_on(tab, :mi)
  pick(tab, each("mi", "la"))
  tab.click(each("Close", "Lessons"))
  if not is_in_room(tab) { tab.click("Practice") }
  expect drawn_streaks(tab) == [(:do, 1), (:mi, 2)]
  begin(tab, :mi)
  expect heading(tab)[0] == "Question 1 of 10" and pupil.picked(tab) == []
}

test "with a question open in each of two tabs, the streaks agree with a plain count" {
  set_time_limit(120s)
  var rng = random.new(each(0..6))
  whistles = [Drill.higher, :lower, :same]
  tabs = [open_tab("/"), open_tab("/")]
  var asked = [0, 0], counts = [0, 0, 0]
  for tab in tabs { begin(tab, :higher) }
  for _ in 0..9 {
    at = rng.below(2)
    given = if rng.chance(0.7) { asked[at] } else { rng.below(3) }
    answer(tabs[at], whistles[given])
    edit count = counts[asked[at]]
    if given != asked[at] { count = 0 } else if count < 3 { count += 1 }
    asked[at] = rng.below(3)
    go_on(tabs[at], whistles[asked[at]])
  }

  for tab in tabs {
    tab.click("Lessons")
    expect whistles.map(drill => tab.count(css("#sound-{drill.name} .won"))) == counts
  }
}

test "the songbook has the count for each group's chords" {
  tab = open_with_streaks([
    (:do, 3), (:do_re, 3), (:do_re_mi, 2), (:do_re_mi_la, 3), (:re_mi_sol_la, 3),
  ])
  tab.click("Songbook")
  expect tab.texts(css("h3 .known"))
    == ["1 of 10 known", "0 of 10 known", "2 of 5 known", "2 of 5 known"]
}

test "Forget my practice asks first, and clears only the streaks" {
  set_time_limit(120s)
  tab = open_with_streaks([(:do, 3), (:same, 1), (:do_re_mi_la, 3)])
  player.thaw(tab, 1)
  songs = saves.text(tab, :songs)
  tab.click("Practice")
  player.use_chromium(tab)
  for way_out in ["click", "enter", "escape"] {
    tab.click("Forget my practice")
    expect tab.is_focused("Keep it")
    if way_out == "click" { tab.click("Keep it") } else { tab.press(way_out) }
    expect tab.count(css("dialog")) == 1 and tab.is_focused("Forget my practice")
    expect tab.count(css(".won")) == 7
  }

  tab.click("Forget my practice")
  tab.click("Forget it")
  expect tab.count(css(".won")) == 0
  tab.reload()
  expect saves.text(tab, :songs) == songs and player.is_thawed(tab)
  tab.click("Practice")
  expect drawn_streaks(tab) == []
}
