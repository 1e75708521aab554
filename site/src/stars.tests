// A star takes no hints and no written clues, however they came to be on the screen.
import json
import random
import test_tabs { BrowserTab, css, open_blank_tab, open_tab }
import ./player { Ear, coach, drawn_notes, is_thawed, look_up, open_song, thaw, tune }
import ./progress { Progress }
import ./songbook { Song }
import ./speaker { Speaker }

with test_tabs, Speaker = Ear {}

fn first_chord(tab: BrowserTab) -> Text { tab.texts(css("#slate-0 b")).join(" ") }

test "clues that were read in passing cost the star, though they were turned off in another song" {
  tab = open_tab("/")
  tab.click("Written clues")
  open_song(tab, 2)
  expect first_chord(tab) == "mi sol"
  open_song(tab, 1)
  tab.click("Written clues")
  open_song(tab, 2)
  thaw(tab, 2)
  expect look_up(tab, 2) == ["1 of 36 thawed, 0 by ear", "2. Two Mittens, thawed"]
  expect coach(tab).starts_with("It thaws! ")

  // The third song's clues were never shown.
  tab.click("Next song")
  thaw(tab, 3)
  expect look_up(tab, 3)[1] == "3. Robin's Tracks, thawed by ear"
}

test "clues that another tab turned on and off cost the star" {
  (first, second) = (open_tab("/"), open_tab("/"))
  open_song(second, 2)
  first.click("Written clues")
  expect first_chord(second) == "mi sol"
  first.click("Written clues")
  thaw(second, 2)
  expect look_up(second, 2)[1] == "2. Two Mittens, thawed"
}

test "a tab that's out of sight loses its song's star only if it's looked at while the clues are on" {
  (first, second) = (open_tab("/"), open_tab("/"))
  open_song(second, 2)
  second.hide()
  first.click("Written clues")
  is_looked_at = each(false, true)
  if is_looked_at {
    second.show()
    expect first_chord(second) == "mi sol"
  }

  first.click("Written clues")
  second.show()
  thaw(second, 2)
  expect look_up(second, 2)[1].ends_with("by ear") == not is_looked_at
}

test "clues that are on when a song is frozen again count against the fresh attempt" {
  tab = open_tab("/")
  tab.click("Written clues")
  thaw(tab, 1)
  tab.click("Freeze it again")
  expect first_chord(tab) == "mi la"
  open_song(tab, 2)
  tab.click("Written clues")
  open_song(tab, 1)
  thaw(tab, 1)
  expect look_up(tab, 1)[1] == "1. First Frost, thawed"
}

test "the songbook draws a star beside the songs that have one, and no others" {
  tab = open_blank_tab()
  tab.store(:local, "icicle-choir", `{"awards":[[2,"by_ear"],[3,"thawed"],[36,"by_ear"]]}`)
  tab.visit("/")
  tune(tab, 1, 1, "do")
  tab.click("Songbook")

  // The star's outline begins at its top point.
  expect tab.texts(css("li:has(path[d^='M11.525 2.295']) small")) == ["2", "36"]
}

// The first release could save this, and so can a tab whose write crosses this one's.
const clues_on_with_no_help = `{"last_song":2,"shows_written":true}`

test "clues that were saved as on cost the star, even if the note of that is then overwritten" {
  tab = open_blank_tab()
  tab.store(:local, "icicle-choir", clues_on_with_no_help)
  tab.visit("/")
  if each(false, true) { tab.store(:local, "icicle-choir", clues_on_with_no_help) }
  expect first_chord(tab) == "mi sol"
  open_song(tab, 1)
  tab.click("Written clues")
  open_song(tab, 2)
  thaw(tab, 2)
  expect look_up(tab, 2)[1] == "2. Two Mittens, thawed"
}

test "written clues and hints still show if nothing can be saved" {
  tab = open_tab("/")
  tab.set_storage_full(true)
  tab.click("Hint")
  expect coach(tab).starts_with("You can work out")
  tab.click("Written clues")
  open_song(tab, 2)
  expect first_chord(tab) == "mi sol"
}

test "a tab that missed a fresh attempt can't wipe out its help by freezing the song again" {
  tab = open_tab("/")
  tab.click("Hint")
  hinted = tab.stored(:local, "icicle-choir")
  thaw(tab, 1)
  tab.store(:local, "icicle-choir", hinted, is_heard: false)
  tab.click("Freeze it again")
  thaw(tab, 1)
  expect look_up(tab, 1)[1] == "1. First Frost, thawed"
}

test "a tab that missed the thaw can't spoil the grid" {
  elsewhere = open_tab("/", browser: "elsewhere")
  thaw(elsewhere, 1)
  tab = open_tab("/")
  tab.store(:local, "icicle-choir", elsewhere.stored(:local, "icicle-choir"), is_heard: false)
  tune(tab, 1, 1, "do")
  expect drawn_notes(tab) == "mi la mi re sol la"
}

type Move = switch_clues | other_song | hint | finish | start_over | reload | hide_other_tab

// What a referee knows of the first two songs, from nothing but watching the screens.
data Referee { saw_help: Set<Int> = Set(), stars: Set<Int> = Set() }

fn song_in(tab: BrowserTab) -> Song {
  if tab.texts(css("h2")) == ["First Frost"] { 1 } else { 2 }
}

fn Referee.watch(edit self, tab: BrowserTab) {
  if is_thawed(tab) { return }
  is_written = first_chord(tab) != ""
  expect is_written == tab.is_checked("Written clues")
  if is_written or tab.count(css(".tone-hint")) > 0 { @saw_help.add(song_in(tab)) }
}

// Thaws the song, or freezes it again if it has thawed.
fn Referee.finish(edit self, tab: BrowserTab) {
  song = song_in(tab)
  if is_thawed(tab) {
    tab.click("Freeze it again")
    _ = @saw_help.swap_remove(song)
  } else {
    thaw(tab, song)
    if not @saw_help.has(song) { @stars.add(song) }
  }
}

test "in two tabs, a song wins its star just when no help was on a screen" {
  set_time_limit(120s)
  var rng = random.new(each(0..24))
  (first, second) = (open_tab("/"), open_tab("/"))
  open_song(second, 2)
  var referee = Referee {}, hidden: BrowserTab? = none
  for _ in 0..rng.between(4, 20) {
    (tab, other) = if rng.chance(0.5) { (second, first) } else { (first, second) }
    if hidden == some(tab) {
      tab.show()
      hidden = none
      referee.watch(tab)
    }

    match Move.all[rng.below(Move.all.size)] {
      :switch_clues => tab.click("Written clues")
      :other_song => open_song(tab, 3 - song_in(tab))
      :hint => tab.press("h")
      :finish => referee.finish(tab)
      :start_over => if not is_thawed(tab) { tab.click("Start over") }
      :reload => tab.reload()
      :hide_other_tab => {
        other.hide()
        hidden = other
      }
    }

    referee.watch(tab)
    if hidden is none { referee.watch(other) }
    saved = json.decode<Progress>(tab.stored(:local, "icicle-choir") else "")
    for song in 1..=2 { expect saved.had_help(song) == referee.saw_help.has(song) }
  }

  // With the clues off, finishing both songs shows what the page has held against each.
  (tab, other) = if hidden == some(first) { (second, first) } else { (first, second) }
  other.close()
  if tab.is_checked("Written clues") { tab.click("Written clues") }
  for song in 1..=2 {
    open_song(tab, song)
    if not is_thawed(tab) { referee.finish(tab) }
    expect look_up(tab, song)[1].ends_with("by ear") == referee.stars.has(song)
  }
}
