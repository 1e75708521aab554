// What a player sees of a damaged save. saved_progress.tests and saved_streaks.tests try many more
// kinds of damage.
import test_tabs { css, open_blank_tab, open_tab }
import ./room/hat { Hat }
import ./shared/speaker { Speaker }
import ./testing/player {
  Ear, drawn_notes, is_thawed, look_up, open_song, tells_of_damage, thaw, tune,
}
import ./testing/pupil { RiggedHat, drawn_streaks }
import ./testing/saves

with test_tabs, Speaker = Ear {}, Hat = RiggedHat {}

test "a first visit and an undamaged save show no message, and keep nothing aside" {
  tab = open_tab("/")
  expect not tells_of_damage(tab)
  thaw(tab, 1)
  tab.reload()
  expect not tells_of_damage(tab) and saves.kept_aside(tab, :songs) is none
}

test "a damaged save keeps the other songs' work and every award that can be read" {
  tab = open_tab("/")
  for song in 1..=2 {
    thaw(tab, song)
    tab.click("Next song")
  }

  tune(tab, 1, 1, "mi")

  // Only song 2 has a do.
  damaged = saves.text(tab, :songs)
    .replace(`"do"`, `"fa"`)
    .replace(`"awards":[`, `"awards":[[99,"by_ear"],`)
    .replace(`"last_song":3`, `"last_song":99`)
  saves.overwrite(tab, :songs, damaged, is_heard: false)
  tab.reload()
  expect tab.is_visible("First Frost") and is_thawed(tab) and tells_of_damage(tab)
  expect saves.kept_aside(tab, :songs) == some(damaged)
  expect look_up(tab, 2) == ["2 of 36 thawed, 2 by ear", "2. Two Mittens, thawed by ear"]
  open_song(tab, 2)
  expect drawn_notes(tab) == "sol - - - - -"
  open_song(tab, 3)
  expect drawn_notes(tab) == "mi - - - mi -"

  tab.click("Dismiss")
  tune(tab, 1, 2, "re")
  tab.reload()
  expect drawn_notes(tab) == "mi re - - mi -" and not tells_of_damage(tab)
  expect look_up(tab, 2) == ["2 of 36 thawed, 2 by ear", "2. Two Mittens, thawed by ear"]
  open_song(tab, 2)
  expect drawn_notes(tab) == "sol - - - - -"
  open_song(tab, 1)
  expect is_thawed(tab) and saves.kept_aside(tab, :songs) == some(damaged)
}

test "text that isn't a save gives a fresh start, with the message, and is kept aside" {
  text = each("", "[", "null", "[]", "36", `{"birds":["wren"]}`, `{"last_song":2,"attem`)
  tab = saves.open_with(:songs, text)
  expect tab.is_visible("First Frost") and drawn_notes(tab) == "- - - - - la"
  expect tells_of_damage(tab)
  tune(tab, 1, 1, "do")
  expect saves.kept_aside(tab, :songs) == some(text)
}

test "the message outlasts moves and reloads, until it's dismissed in any tab" {
  (first, second) = (saves.open_with(:songs, `{"last_song":99}`), open_tab("/"))
  tune(first, 1, 1, "do")
  first.reload()
  expect tells_of_damage(first) and tells_of_damage(second)
  second.click("Dismiss")
  expect not tells_of_damage(first) and not tells_of_damage(second)
  first.reload()
  expect not tells_of_damage(first) and drawn_notes(first) == "do - - - - la"
}

test "damage while the page is open is told of and kept aside, even if the tab missed it" {
  tab = open_tab("/")
  thaw(tab, 1)
  tab.click("Next song")
  damaged = saves.text(tab, :songs).replace(`"sol"`, `"fa"`)
  saves.overwrite(tab, :songs, damaged, is_heard: each(false, true))
  match each(0..4) {
    0 => tune(tab, 1, 2, "mi")
    1 => tab.click("Hint")
    2 => tab.click("Written clues")
    else => open_song(tab, 3)
  }

  expect tells_of_damage(tab) and saves.kept_aside(tab, :songs) == some(damaged)
  expect look_up(tab, 1) == ["1 of 36 thawed, 1 by ear", "1. First Frost, thawed by ear"]
}

test "a song whose work is lost keeps its record of help" {
  tab = open_tab("/")
  tab.click(each("Hint", "Written clues"))
  tune(tab, 1, 1, "do")
  saves.overwrite(tab, :songs, saves.text(tab, :songs).replace(`"do"`, `"fa"`))
  expect drawn_notes(tab) == "- - - - - la"
  thaw(tab, 1)
  expect look_up(tab, 1)[1] == "1. First Frost, thawed"
}

test "a switch that was turned on in a thawed grid costs nothing once damage has frozen it" {
  tab = open_tab("/")
  thaw(tab, 1)
  tab.click("Written clues")
  damaged =
    saves.text(tab, :songs).replace(`"sol"`, each(`"fa"`, `"do"`)).replace("by_ear", "by_nose")
  saves.overwrite(tab, :songs, damaged)
  expect not tab.is_checked("Written clues") and tab.count(css(".tag b")) == 0
  thaw(tab, 1)
  expect look_up(tab, 1)[1] == "1. First Frost, thawed by ear"
}

test "the ending doesn't speak of a star that has been lost" {
  tab = open_tab("/")
  thaw(tab, 1)
  saves.overwrite(tab, :songs, saves.text(tab, :songs).replace("by_ear", "by_nose"))
  expect player.coach(tab).starts_with("It thaws! ")
  expect look_up(tab, 1)[0] == "0 of 36 thawed, 0 by ear"
}

test "the message can be dismissed even if nothing can be saved" {
  tab = saves.open_with(:songs, `{"last_song":99,"awards":[[1,"by_ear"]]}`)
  tab.set_storage_full(true)
  tab.click("Dismiss")
  tune(tab, 1, 1, "do")
  expect not tells_of_damage(tab) and look_up(tab, 1)[0] == "1 of 36 thawed, 1 by ear"
}

test "a save from before the practice room has no streaks, and shows no message" {
  tab = saves.open_with(
    :songs,
    `{"last_song":2,"attempts":[],"awards":[[1,"by_ear"]],"was_damaged":false}`,
  )
  expect not tells_of_damage(tab) and look_up(tab, 1)[0] == "1 of 36 thawed, 1 by ear"
  tab.click("Practice")
  expect drawn_streaks(tab) == []
}

test "an unreadable streak becomes 0, with the message, and neither that nor forgetting costs a star" {
  tab = pupil.open_with_streaks([(:do, 3), (:re, 1), (:do_re_mi_la, 3), (:re_mi_sol_la, 3)])
  thaw(tab, 1)
  pupil.begin(tab, :re)
  pupil.answer(tab, :re)
  tab.click("Close")
  tab.click("Songbook")
  expect tab.texts(css("h3 .known"))
    == ["0 of 10 known", "0 of 10 known", "2 of 5 known", "2 of 5 known"]

  damaged = saves.text(tab, :streaks).replace(`["re",2]`, `["re","fa"]`)
  saves.overwrite(tab, :streaks, damaged, is_heard: false)
  tab.reload()
  expect tells_of_damage(tab) and saves.kept_aside(tab, :streaks) == some(damaged)
  tab.click("Practice")
  for button in ["Keep it", "Forget it"] {
    expect drawn_streaks(tab) == [(:do, 3), (:do_re_mi_la, 3), (:re_mi_sol_la, 3)]
    tab.click("Forget my practice")
    tab.click(button)
  }

  expect drawn_streaks(tab) == []
  tab.reload()
  expect tells_of_damage(tab) and is_thawed(tab)
  expect look_up(tab, 1) == ["1 of 36 thawed, 1 by ear", "1. First Frost, thawed by ear"]
}

test "an answer keeps damaged streaks aside even if its tab missed the damage" {
  tab = open_tab("/")
  pupil.begin(tab, :re)
  damaged = `{"streaks":[["do",3],["re",4]]}`
  saves.overwrite(tab, :streaks, damaged, is_heard: false)
  pupil.answer(tab, :re)
  tab.click("Lessons")
  expect drawn_streaks(tab) == [(:do, 3), (:re, 1)]
  tab.click("Close")
  expect tells_of_damage(tab) and saves.kept_aside(tab, :streaks) == some(damaged)
}

test "damage to a song costs no streak, even if it leaves the songs' save no longer JSON" {
  tab = pupil.open_with_streaks([(:do, 3), (:same, 1)])
  tune(tab, 1, 1, "do")
  saves.overwrite(tab, :songs, saves.text(tab, :songs).replace(`"do"`, each(`"fa"`, `"do`)))
  expect tells_of_damage(tab)
  tune(tab, 1, 1, "re")
  tab.reload()
  tab.click("Practice")
  expect drawn_streaks(tab) == [(:do, 3), (:same, 1)]
}

test "one message tells of damage to songs and streaks, and one press dismisses it in every tab" {
  (first, second) = (saves.open_with(:songs, `{"last_song":99}`), open_tab("/"))
  saves.overwrite(first, :streaks, `{"streaks":[["do",3],["fa",1]]}`)
  expect first.count(css(".damage")) == 1
  second.click("Dismiss")
  expect not tells_of_damage(first) and not tells_of_damage(second)
  first.reload()
  expect not tells_of_damage(first)
  first.click("Practice")
  expect drawn_streaks(first) == [(:do, 3)]
}

test "each save keeps its own damaged text aside, and later damage replaces only that one" {
  (songs, streaks) = (`{"last_song":99,"awards":[[1,"by_ear"]]}`, `{"streaks":[["do",3],["fa",1]]}`)
  tab = open_blank_tab()
  saves.overwrite(tab, :songs, songs)
  saves.overwrite(tab, :streaks, streaks)
  tab.visit("/")
  tab.click("Dismiss")
  tune(tab, 1, 1, "mi")
  tab.reload()
  expect not tells_of_damage(tab)
  expect saves.kept_aside(tab, :songs) == some(songs)
  expect saves.kept_aside(tab, :streaks) == some(streaks)

  later = `{"streaks":[["re",9]]}`
  saves.overwrite(tab, :streaks, later, is_heard: false)
  tab.reload()
  expect tells_of_damage(tab) and saves.kept_aside(tab, :streaks) == some(later)
  expect saves.kept_aside(tab, :songs) == some(songs) and drawn_notes(tab) == "mi - - - - la"
  expect look_up(tab, 1) == ["1 of 36 thawed, 1 by ear", "1. First Frost, thawed by ear"]
}
