import test_tabs { BrowserTab, css, open_tab }
import ./hat { Hat }
import ./lessons { Drill }
import ../shared/speaker { Speaker }
import ../testing/player { Ear }
import ../testing/pupil { RiggedHat, answer, begin, go_on, pick, picked }

with test_tabs, Speaker = Ear {}, Hat = RiggedHat {}

// These tests know a mark only by its outline, as someone would who can't tell the colors apart.
table Shape | outline: Str {
  tick      | "M20 6 9 17l-5-5"
  cross     | "M18 6 6 18M6 6l12 12"
  ring      | "M2 12a10 10 0 1 0 20 0a10 10 0 1 0 -20 0z"
}

fn choices(tab: BrowserTab) -> List<Text> {
  buttons = ".question [aria-pressed]"
  List.filled_by(tab.count(css(buttons)), i => "{buttons}:nth-child({i + 1})")
}

// The shape on each note or whistle from the left, with a dash for none.
fn shapes(tab: BrowserTab) -> Text {
  choices(tab)
    .map(choice => {
      path = css("{choice} .mark path")
      if tab.count(path) == 0 { return "-" }
      drawn = tab.attribute(path, "d")
      Shape.all.first_where(shape => drawn == shape.outline)?.name else "?"
    })
    .join(" ")
}

test "Check ticks right picks, crosses wrong ones and rings missed notes, until Next" {
  tab = open_tab("/")
  begin(tab, :do_re_la)
  pick(tab, "do mi sol")
  expect picked(tab) == ["do", "mi", "sol"] and shapes(tab) == "- - - - -"
  tab.click("Check")
  expect shapes(tab) == "tick ring cross cross ring"
  expect choices(tab).map(choice => tab.name_of(css(choice)))
    == ["do right", "re missed", "mi wrong", "sol wrong", "la missed"]
  pick(tab, "re mi")
  expect shapes(tab) == "tick ring cross cross ring" and tab.count(css(".mark")) == 5
  go_on(tab, :do_re_la)
  expect picked(tab) == [] and shapes(tab) == "- - - - -"
}

test "whistles and single notes are marked too, and one that's neither picked nor missed isn't" {
  (asked, given, drawn) = each(
    (Drill.lower, Drill.higher, "cross ring -"),
    (:same, :same, "- - tick"),
    (:sol, :re, "- cross - ring -"),
    (:re_la, :re_la, "- tick - - tick"),
    (:re_mi_sol_la, :do_re_mi_sol, "cross tick tick tick ring"),
  )
  tab = open_tab("/")
  begin(tab, asked)
  answer(tab, given)
  expect shapes(tab) == drawn
}

test "a wrong pick's cross takes the place of the white tick that it wore until Check" {
  white_tick = css(".note[aria-pressed=true]:not(.marked)")
  tab = open_tab("/")
  begin(tab, :sol)
  pick(tab, "re")
  expect tab.texts(white_tick) == ["re"]
  tab.click("Check")
  expect tab.texts(white_tick) == []
}
