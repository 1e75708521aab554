import test_tabs { css, open_tab, wait }
import ./hat { Hat }
import ./lessons { Drill }
import ../shared/speaker { Speaker }
import ../testing/player { Ear, last_heard }
import ../testing/pupil {
  RiggedHat, answer, begin, drawn_streaks, go_on, heading, lit, open_with_streaks, pick, picked,
  verdict,
}

with test_tabs, Speaker = Ear {}, Hat = RiggedHat {}

test "a question plays once by itself, as a song's bell does, and lights no note" {
  tab = open_tab("/")
  player.open_song(tab, 10)
  tab.click("Ring the chord of row 3")
  bell = last_heard()
  begin(tab, :do_mi_sol)
  expect heading(tab) == ["Question 1 of 10", "Three-note chords: 0 of 10 known"]
  expect last_heard() == bell and bell == [[:chime(0), :chime(400), :chime(700)]]
  expect lit(tab) == [] and tab.name_of(css(".calling")) == "Play it again"
  plays = Speaker.play.calls.size
  wait(1m)
  expect Speaker.play.calls.size == plays and tab.count(css(".calling")) == 0
  tab.click("Play it again")
  expect Speaker.play.calls.size == plays + 1 and last_heard() == bell
}

test "a wrong chord is named with its missed and extra notes, and costs only its own streak" {
  tab = open_with_streaks([(:do_mi_sol, 2), (:do_mi_la, 2)])
  begin(tab, :do_mi_sol)
  for names in ["do mi", "la re"] {
    pick(tab, names)
    expect tab.is_disabled("Check") and tab.is_disabled("Next")
    tab.press_in("Check", "enter")
    expect verdict(tab) == ["Pick the 3 notes that you hear."]
  }

  pick(tab, "re")
  expect last_heard() == [[:chime(200)]] and picked(tab) == ["do", "mi", "la"]
  tab.click("Check")
  wrong: List<Text> = ["Not quite", "The chord was do, mi and sol.", "Missed: sol. Extra: la."]
  expect verdict(tab) == wrong

  pick(tab, "sol")
  expect last_heard() == [[:chime(700)]] and tab.is_disabled("Check")
  tab.press_in("Check", "enter")
  expect verdict(tab) == wrong and picked(tab) == ["do", "mi", "la"]
  tab.click("Hear yours")
  expect last_heard() == [[:chime(0), :chime(400), :chime(900)]]
  tab.click("Lessons")
  expect drawn_streaks(tab) == [(:do_mi_la, 2)]
}

test "One at a time plays and lights the true notes, from low to high" {
  tab = open_tab("/")
  begin(tab, :do_mi_sol)
  answer(tab, each(Drill.do_mi_sol, :re_mi_la))
  wait(1s)
  tab.click("One at a time")
  expect last_heard() == [[:chime(0)], [:chime(400)], [:chime(700)]]
  for name in ["do", "mi", "sol"] {
    expect lit(tab) == [name]
    wait(600ms)
  }

  expect lit(tab) == []
}

test "each lesson's verdict names the sound" {
  (asked, given, words) = each(
    (Drill.sol, Drill.sol, "Right The note was sol."),
    (:sol, :la, "Not quite The note was sol."),
    (:same, :lower, "Not quite The whistle was the same."),
    (:re_la, :re_la, "Right The chord was re and la."),
    (:re_la, :do_mi, "Not quite The chord was re and la. Missed: re and la. Extra: do and mi."),
  )
  tab = open_tab("/")
  begin(tab, asked)
  answer(tab, given)
  expect verdict(tab).join(" ") == words and tab.is_visible("Hear yours")
  expect tab.is_visible("One at a time") == (asked == :re_la)
}

test "a note is known after three right answers running, over as many rounds as that takes" {
  tab = open_tab("/")
  for (given, streak) in [
    (Drill.sol, 1),
    (:sol, 2),
    (:mi, 0),
    (:sol, 1),
    (:sol, 2),
    (:sol, 3),
    (:sol, 3),
    (:la, 0),
  ] {
    begin(tab, :sol)
    answer(tab, given)
    expect heading(tab)[1]
      == if streak == 3 { "Notes: 1 of 5 known" } else { "Notes: 0 of 5 known" }
    tab.click("Lessons")
    expect tab.count(css("#sound-sol .won")) == streak and tab.count(css(".won")) == streak
  }
}

test "a round ends after ten questions, with its score and what was missed, and offers another" {
  tab = open_tab("/")
  misses = each(0, 3)
  begin(tab, :la)
  for number in 1..=10 {
    expect heading(tab)[0] == "Question {number} of 10" and picked(tab) == []
    answer(tab, if number <= misses { :do } else if number == 3 { :re } else { :la })
    if number < 10 {
      go_on(tab, if number == 2 { :re } else { :la })
    } else {
      tab.click("Next")
    }
  }

  expect tab.texts(css(".summary h3")) == ["You got {10 - misses} of 10 right"]
  expect tab.is_visible("You didn't miss a sound.") == (misses == 0)
  expect tab.texts(css(".sound b")).join(" ") == if misses == 0 { "" } else { "la re" }
  if misses > 0 {
    tab.click(css("#sound-re"))
    expect last_heard() == [[:chime(200)]]
  }

  tab.click("Another round")
  expect heading(tab) == ["Question 1 of 10", "Notes: 1 of 5 known"]
    and last_heard() == [[:chime(0)]]
}
