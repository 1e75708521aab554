import ./clues { Clues, Grid }

const low: Grid = [[:re, :do], [:mi, :do], [:do, :re]]
const high: Grid = [[:do, :re], [:la, :re], [:mi, :la]]

test "a chord chimes its notes at once" {
  score = chord_score(Clues.of(high), 2)
  expect score.map(beat => beat.sounds) == [[:chime(400), :chime(900)]]
}

test "a whistle slides up, slides down or stays level, once for each step" {
  expect whistle_score(Clues.of(low), 0).map(beat => beat.sounds)
    == [[:slide(1750, 2200)], [:slide(1750, 1300)]]
  expect whistle_score(Clues.of(low), 1).map(beat => beat.sounds)
    == [[:slide(1750, 1750)], [:slide(1750, 2200)]]
}

test "small steps low in the scale whistle just as leaps do" {
  column = each(0, 1)
  expect whistle_score(Clues.of(low), column) == whistle_score(Clues.of(high), column)
}
