test "in a duet, one step that can only go one way settles both rows" {
  clues = Clues.of([[:do, :mi], [:sol, :re]])
  expect clues.contours == [[:higher], [:lower]]
  expect deduce(clues) == [[[:do], [:mi]], [[:sol], [:re]]]
}

test "notes that could change places are left open until a starting note settles them" {
  var clues = Clues.of([[:do, :re], [:sol, :la]])
  expect deduce(clues) == [[[:do, :re], [:do, :re]], [[:sol, :la], [:sol, :la]]]

  clues.starting_notes[Spot { row: 1, column: 0 }] = :sol
  expect deduce(clues) == [[[:do, :re], [:do, :re]], [[:sol], [:la]]]
}

test "each objection names its reason" {
  var clues = Clues.of([[:do, :mi, :la], [:re, :sol, :mi]])
  clues.starting_notes[Spot { row: 0, column: 0 }] = :do
  options = first_options(clues)
  expect objection(clues, options, Spot { row: 0, column: 1 }, :do) == some(:taken)
  expect objection(clues, options, Spot { row: 0, column: 1 }, :la) == some(:below)
  expect objection(clues, options, Spot { row: 0, column: 1 }, :mi) is none

  next = narrowed(clues, options)
  expect objection(clues, next, Spot { row: 1, column: 1 }, :mi) == some(:above)
  expect objection(clues, next, Spot { row: 0, column: 2 }, :do) == some(:taken)
}

test "the only icicle that can sing a note of the chord can't sing another" {
  clues = Clues.of([[:do, :mi, :la]])
  options: Options = [[[:do, :mi], [:do, :mi], [:do, :mi, :la]]]
  expect objection(clues, options, Spot { row: 0, column: 2 }, :mi) == some(:needed_for(:la))
}
