test "a grid's clues are its rows' notes in the scale's order, and its columns' steps" {
  clues = Clues.of([[:la, :do, :mi], [:re, :sol, :mi], [:mi, :re, :la]])
  expect clues.chords == [[:do, :mi, :la], [:re, :mi, :sol], [:re, :mi, :la]]
  expect clues.contours == [[:lower, :higher], [:higher, :lower], [:same, :higher]]
}

test "a single row has a chord and no steps" {
  clues = Clues.of([[:sol, :re]])
  expect clues.chords == [[:re, :sol]] and clues.contours == [[], []]
  expect clues.spots() == [Spot { row: 0, column: 0 }, Spot { row: 0, column: 1 }]
}
