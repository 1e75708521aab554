// The answer to the first song is mi la, mi re, sol la, and the last la is its starting note.
import test_tabs { BrowserTab, css, open_tab, wait }
import ../testing/player { drawn_notes, press_note }

with test_tabs

fn slates(tab: BrowserTab) -> List<Text> {
  List.filled_by(3, row => tab.texts(css("#slate-{row} b")).join(" "))
}

test "no clue is in writing until the player asks, and then every one is" {
  tab = open_tab("/")
  expect slates(tab) == ["", "", ""]
  expect tab.texts(css(".step")) == ["?", "?", "?", "?"]
  tab.click("Written clues")
  expect slates(tab) == ["mi la", "re mi", "sol la"]
  expect tab.texts(css(".step")) == ["same", "lower", "higher", "higher"]
  expect tab.name_of(css("#slate-1")) == "The chord of row 2: re and mi"
  expect tab.name_of(css("#step-1-1")) == "The step to row 2, column 2: lower"
}

test "a slate takes the notes that the player hears in a chord" {
  tab = open_tab("/")
  tab.click("Your guess at the chord of row 2: blank")
  for name in ["sol", "do", "re", "do"] { press_note(tab, name) }
  expect slates(tab) == ["", "re sol", ""]
  expect drawn_notes(tab) == "- - - - - la"
  tab.click("Clear")
  expect slates(tab) == ["", "", ""]
}

test "a step's tag goes round the three guesses, and back to blank" {
  tab = open_tab("/")
  for guess in ["higher", "lower", "same", "?"] {
    tab.click(css("#step-2-0"))
    expect tab.texts(css(".step")) == ["?", "?", guess, "?"]
  }
}

test "written clues cover the guesses without losing them" {
  tab = open_tab("/")
  tab.click(css("#step-1-0"))
  tab.click(css("#slate-1"))
  press_note(tab, "do")
  tab.click("Written clues")
  press_note(tab, "sol")
  expect drawn_notes(tab) == "- - sol - - la"
  tab.click("Written clues")
  expect slates(tab) == ["", "do", ""]
  expect tab.texts(css(".step")) == ["higher", "?", "?", "?"]
}

test "each step's tag glows while it's being whistled" {
  tab = open_tab("/")
  tab.click("Whistle the steps of column 2")
  expect tab.attribute(css(".whistled"), "id") == some("step-1-1")
  wait(900ms)
  expect tab.attribute(css(".whistled"), "id") == some("step-2-1")
  wait(900ms)
  expect tab.count(css(".whistled")) == 0
}

test "a step's arrow points the way that its word says" {
  tab = open_tab("/")
  tab.click("Written clues")

  // Each path begins with the arrow's head: at the top right, the bottom right, and the middle
  // right.
  for (id, head) in [
    ("step-2-0", "M13 5H19V11"), ("step-1-1", "M19 13V19H13"), ("step-1-0", "M18 8L22 12"),
  ] {
    expect (tab.attribute(css("#{id} path"), "d") else "").starts_with(head)
  }
}
