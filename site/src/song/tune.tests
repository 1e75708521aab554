import ../shared/score { Sound }
import ../shared/songbook { compose, song_count }
import ../testing/sheets { sheet_for }

test "a duet's tune is its rows, then its columns, and then a chord of do" {
  beats = thaw_score(compose(1))
  sounds: List<List<Sound>> = [
    [],
    [:chime(400), :chime(-800)],
    [:chime(900)],
    [:chime(400)],
    [:chime(900)],
    [:chime(400), :chime(-1000)],
    [:chime(200)],
    [:chime(700), :chime(-500)],
    [:chime(900)],
    [:chime(700)],
    [:chime(900)],
    [:chime(1600)],
    [:chime(1600)],
    [:chime(1900)],
    [:chime(2100)],
    [:chime(1400)],
    [:chime(2100)],
    [:chime(-1200), :chime(0), :chime(400), :chime(700), :chime(1200)],
  ]
  expect beats.map(beat => beat.sounds) == sounds
}

test "every tune is short, and has each icicle sing its own note at its own pitch" {
  puzzle = compose(each(1..=song_count))
  beats = thaw_score(puzzle)
  expect beats.sum(beat => beat.length.ms()) < 15_000
  for spot in puzzle.clues.spots() {
    own = chime_of(puzzle.answer[spot.row][spot.column])
    expect beats.any(beat => beat.singers == [:icicle(spot)] and beat.sounds[0] == own)
  }
}

test "every tune sings its rows from the top down, and then its columns an octave higher" {
  song = each(1..=song_count)
  sheet = sheet_for(song)
  var rows = List<Spot>(), drips = List<Spot>()
  for beat in thaw_score(compose(song)) {
    [:icicle(spot)] = beat.singers else continue
    own = sheet.note(spot.row, spot.column).cents
    if beat.sounds == [:chime(own + 1200)] {
      drips.push(spot)
    } else {
      expect beat.sounds[0] == :chime(own) and drips.is_empty()
      if not rows.has(spot) { rows.push(spot) }
    }
  }

  (height, width) = (sheet.rows(), sheet.columns())
  expect rows == List.filled_by(height * width, i => Spot { row: i / width, column: i % width })
  expect drips == List.filled_by(height * width, i => Spot { row: i % height, column: i / height })
}

test "every bar is six eighths long" {
  expect rhythm(each(2..=4), each(false, true)).sum(((_, eighths)) => eighths) == 6
}
