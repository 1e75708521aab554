import ../shared/score { Beat, Sound }
import ../shared/songbook { Song }

fn heard(beats: [Beat]) -> List<(List<Sound>, Duration)> {
  beats.map(beat => (beat.sounds, beat.length))
}

fn drill_named(name: Str) -> Drill { Drill.from_name(name) else panic("there's no such sound") }

test "the lessons have 5, 3, 10, 10 and 5 sounds" {
  expect Lesson.all.map(lesson => lesson.drills().size) == [5, 3, 10, 10, 5]
}

test "each sound is saved under its own notes, which go from low to high" {
  drill = each(Drill.all)
  expect names(drill.answer).replace(" and ", "_").replace(", ", "_") == drill.name
  expect drill.answer == drill.lesson.choices().filter(choice => drill.answer.has(choice))
  expect drill.answer.size == drill.lesson.picks_needed
}

test "a note is the chime that its bar makes" {
  note = each(Note.all)
  expect heard(score_for(drill_named(note.name).answer)) == heard([score.solo(note, :bar(note))])
}

test "every bell and bird of every song makes one of the sounds, in the lesson for that song" {
  song: Song = each(1..=songbook.song_count)
  told = songbook.compose(song).clues
  for row, notes in told.chords {
    drill = drill_named(notes.map(note => note.name).join("_"))
    expect drill.lesson == for_choir(songbook.choir_of(song))
    expect heard(score_for(drill.answer)) == heard(score.chord_score(told, row))
  }

  for column, steps in told.contours {
    whistles = steps.flat_map(step => score_for(drill_named(step.name).answer))
    expect heard(whistles) == heard(score.whistle_score(told, column))
  }
}

test "one at a time, a chord's notes go from low to high, and each lights its own bar" {
  expect one_at_a_time(:re_sol_la).map(beat => (beat.sounds, beat.singers))
    == [([:chime(200)], [:bar(:re)]), ([:chime(700)], [:bar(:sol)]), ([:chime(900)], [:bar(:la)])]
}
