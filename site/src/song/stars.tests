// A star takes no hints and no written clues, however they came to be on the screen.
import json
import random
import test_tabs { BrowserTab, css, open_tab }
import ./progress { Progress }
import ../shared/songbook { Song }
import ../shared/speaker { Speaker }
import ../testing/player { Ear, coach, drawn_notes, is_thawed, look_up, open_song, thaw, tune }
import ../testing/saves

with test_tabs, Speaker = Ear {}

fn first_chord(tab: BrowserTab) -> Text { tab.texts(css("#slate-0 b")).join(" ") }

fn has_no_written_clues(tab: BrowserTab) -> Bool {
  not tab.is_checked("Written clues") and tab.count(css(".tag b")) == 0
}

test "written clues that are left on in one song cost the next song nothing" {
  tab = open_tab("/")
  tab.click("Written clues")
  thaw(tab, 1)
  expect coach(tab).starts_with("It thaws! ") and tab.is_checked("Written clues")
  tab.click("Next song")
  expect has_no_written_clues(tab)
  thaw(tab, 2)
  expect look_up(tab, 1) == ["2 of 36 thawed, 1 by ear", "1. First Frost, thawed"]
  expect look_up(tab, 2)[1] == "2. Two Mittens, thawed by ear"
}

test "a switch is saved with its song, and turning it off doesn't give the star back" {
  tab = open_tab("/")
  open_song(tab, 2)
  tab.click("Written clues")
  open_song(tab, 3)
  expect has_no_written_clues(tab)
  tab.reload()
  open_song(tab, 2)
  expect tab.is_checked("Written clues") and first_chord(tab) == "mi sol"
  tab.click("Written clues")
  expect has_no_written_clues(tab)
  thaw(tab, 2)
  expect look_up(tab, 2) == ["1 of 36 thawed, 0 by ear", "2. Two Mittens, thawed"]
  tab.click("Next song")
  thaw(tab, 3)
  expect look_up(tab, 3)[1] == "3. Robin's Tracks, thawed by ear"
}

test "a switch shows in every tab on its song, and costs a tab on another song nothing" {
  (first, second, third) = (open_tab("/"), open_tab("/"), open_tab("/"))
  open_song(third, 2)
  if each(false, true) { second.hide() }
  first.click("Written clues")
  second.show()
  expect second.is_checked("Written clues") and first_chord(second) == "mi la"
  expect has_no_written_clues(third)
  thaw(third, 2)
  second.click("Written clues")
  expect has_no_written_clues(first)
  thaw(first, 1)
  expect look_up(first, 1) == ["2 of 36 thawed, 1 by ear", "1. First Frost, thawed"]
}

test "a switch that's turned on in a thawed song costs nothing, then or later" {
  tab = open_tab("/")
  thaw(tab, 1)
  tab.click("Written clues")
  tab.reload()
  expect tab.is_checked("Written clues")
  expect coach(tab).starts_with("It thaws, and you did it all by ear!")
  player.freeze_again(tab)
  expect has_no_written_clues(tab)
  thaw(tab, 1)
  expect coach(tab).starts_with("It thaws, and you did it all by ear!")
}

test "nor does it cost a fresh attempt that the tab has missed" {
  tab = open_tab("/")
  tab.click("Hint")
  thaw(tab, 1)
  saves.overwrite(tab, :songs, `{"awards":[[1,"thawed"]]}`, is_heard: false)
  tab.click("Written clues")
  expect has_no_written_clues(tab) and not is_thawed(tab)
  thaw(tab, 1)
  expect look_up(tab, 1)[1] == "1. First Frost, thawed by ear"
}

test "the songbook draws a star beside the songs that have one, and no others" {
  tab = saves.open_with(:songs, `{"awards":[[2,"by_ear"],[3,"thawed"],[36,"by_ear"]]}`)
  tune(tab, 1, 1, "do")
  tab.click("Songbook")

  // The star's outline begins at its top point.
  expect tab.texts(css("li:has(path[d^='M11.525 2.295']) small")) == ["2", "36"]
}

// Earlier releases had one switch for every song.
const older_save = `{"last_song":1,"shows_written":true,"attempts":[`
  + `[1,{"work":{"tuned":[],"penciled":[],"guessed_steps":[]},"had_help":true}]],"awards":[]}`

test "in an older save every switch starts off, and help on record stays on record" {
  tab = saves.open_with(:songs, older_save)
  expect has_no_written_clues(tab) and not player.tells_of_damage(tab)
  thaw(tab, 1)
  tab.click("Next song")
  expect has_no_written_clues(tab)
  thaw(tab, 2)
  expect look_up(tab, 1) == ["2 of 36 thawed, 1 by ear", "1. First Frost, thawed"]
}

test "a switch that was saved as on, in a frozen song with no help on record, is off and stays off" {
  tab = saves.open_with(:songs, `{"attempts":[[1,{"shows_written":true}]]}`)
  is_hinted = each(false, true)
  if is_hinted { tab.click("Hint") }
  expect has_no_written_clues(tab)
  thaw(tab, 1)
  expect not tab.is_checked("Written clues")
  expect look_up(tab, 1)[1].ends_with("by ear") == not is_hinted
}

test "written clues and hints still show if nothing can be saved" {
  tab = open_tab("/")
  tab.set_storage_full(true)
  tab.click("Hint")
  expect coach(tab).starts_with("You can work out")
  open_song(tab, 2)
  tab.click("Written clues")
  expect first_chord(tab) == "mi sol"
}

test "a tab that missed a fresh attempt can't wipe out its help by freezing the song again" {
  tab = open_tab("/")
  tab.click("Hint")
  hinted = saves.text(tab, :songs)
  thaw(tab, 1)
  saves.overwrite(tab, :songs, hinted, is_heard: false)
  player.freeze_again(tab)
  thaw(tab, 1)
  expect look_up(tab, 1)[1] == "1. First Frost, thawed"
}

test "a tab that missed the thaw can't spoil the grid" {
  elsewhere = open_tab("/", browser: "elsewhere")
  thaw(elsewhere, 1)
  tab = open_tab("/")
  saves.overwrite(tab, :songs, saves.text(elsewhere, :songs), is_heard: false)
  tune(tab, 1, 1, "do")
  expect drawn_notes(tab) == "mi la mi re sol la"
}

type Move = switch_clues | other_song | hint | finish | start_over | reload | hide_other_tab

// What a referee knows of the first two songs, from nothing but watching the screens.
data Referee { switched_on: Set<Int> = Set(), saw_help: Set<Int> = Set(), stars: Set<Int> = Set() }

fn song_in(tab: BrowserTab) -> Song {
  if tab.texts(css("h2")) == ["First Frost"] { 1 } else { 2 }
}

fn Referee.watch(edit self, tab: BrowserTab) {
  expect tab.is_checked("Written clues") == @switched_on.has(song_in(tab))
  if is_thawed(tab) { return }
  is_written = first_chord(tab) != ""
  expect is_written == tab.is_checked("Written clues")
  if is_written or tab.count(css(".tone-hint")) > 0 { @saw_help.add(song_in(tab)) }
}

fn Referee.switch_clues(edit self, tab: BrowserTab) {
  song = song_in(tab)
  if @switched_on.has(song) { _ = @switched_on.swap_remove(song) } else { @switched_on.add(song) }
  tab.click("Written clues")
}

// Thaws the song, or freezes it again if it has thawed.
fn Referee.finish(edit self, tab: BrowserTab) {
  song = song_in(tab)
  if is_thawed(tab) {
    player.freeze_again(tab)
    _ = @saw_help.swap_remove(song)
    _ = @switched_on.swap_remove(song)
  } else {
    thaw(tab, song)
    if not @saw_help.has(song) { @stars.add(song) }
  }
}

test "in two tabs, a song wins its star just when no help was on a screen" {
  set_time_limit(120s)
  var rng = random.new(each(0..24))
  (first, second) = (open_tab("/"), open_tab("/"))
  open_song(second, 2)
  var referee = Referee {}, hidden: BrowserTab? = none
  for _ in 0..rng.between(4, 20) {
    (tab, other) = if rng.chance(0.5) { (second, first) } else { (first, second) }
    if hidden == some(tab) {
      tab.show()
      hidden = none
      referee.watch(tab)
    }

    match Move.all[rng.below(Move.all.size)] {
      :switch_clues => referee.switch_clues(tab)
      :other_song => open_song(tab, 3 - song_in(tab))
      :hint => tab.press("h")
      :finish => referee.finish(tab)
      :start_over => if not is_thawed(tab) { tab.click("Start over") }
      :reload => tab.reload()
      :hide_other_tab => {
        other.hide()
        hidden = other
      }
    }

    referee.watch(tab)
    if hidden is none { referee.watch(other) }
    saved = json.decode<Progress>(saves.text(tab, :songs))
    for song in 1..=2 { expect saved.had_help(song) == referee.saw_help.has(song) }
  }

  // Finishing both songs shows what the page has held against each.
  (tab, other) = if hidden == some(first) { (second, first) } else { (first, second) }
  other.close()
  for song in 1..=2 {
    open_song(tab, song)
    if not is_thawed(tab) { referee.finish(tab) }
    expect look_up(tab, song)[1].ends_with("by ear") == referee.stars.has(song)
  }
}
