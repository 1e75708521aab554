import ../shared/songbook { Song }
import ../testing/sheets { sheet_for }

test "a lesson's topic has all of its sounds" {
  lesson = each(Lesson.all)
  expect Topic.lesson(lesson).drills() == lesson.drills()
}

test "every song's topic has the chords on its sheet, once each and in their lesson's order" {
  song: Song = each(1..=songbook.song_count)
  sheet = sheet_for(song)
  rows = List.filled_by(sheet.rows(), row => sheet.chord(row).map(note => note.name).join("_"))
  listed = Topic.song(songbook.compose(song).clues.chords).drills()
  lesson = lessons.for_choir(songbook.choir_of(song))
  expect listed == lesson.drills().filter(drill => rows.has(drill.name))
  expect listed.size == Set.of(rows).size
}
