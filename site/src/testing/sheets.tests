// Every song as it was first published, and its clues worked out without the page's own code.
//
// Saved work and stars refer to a song by its number. If a test disagrees with this list, mend the
// composer and not the list. A new song goes at the end.
import ../shared/scale { Note, Step }
import ../shared/score { Sound }
import ../shared/songbook { Song }

// Commas part the rows, and a star follows each starting note.
const published: List<(Text, Text)> = [
  ("First Frost", "mi la, mi re, sol la*"),
  ("Two Mittens", "sol* mi, re la, re do"),
  ("Robin's Tracks", "mi re, do re, mi* la"),
  ("Breath on the Glass", "re* do, la sol, do sol"),
  ("Cocoa for Two", "sol la*, do mi, re mi"),
  ("Snowdrop", "re mi, re do, sol mi*"),
  ("Under the Eaves", "sol* la mi, do* re mi, do re la"),
  ("Three Pine Cones", "do re* mi, la sol* do, la sol re"),
  ("The Frozen Pump", "mi la sol*, mi sol do, re* do la"),
  ("Fox at Midnight", "mi* sol re, do la re, do mi* sol"),
  ("Sled Bells", "mi do* re, sol do re, re mi* sol"),
  ("Hoarfrost Waltz", "mi* re sol, mi la sol, la do re*"),
  ("Lantern in the Lane", "la do mi*, mi sol do, la sol* mi"),
  ("Hare in the Drift", "la re mi*, re la do, re mi do*"),
  ("Holly and Ivy", "sol* mi la, do la re*, do mi re"),
  ("The Skater", "mi sol re*, mi la do, re mi* sol"),
  ("Chimney Smoke", "sol* la mi, sol do la, mi* re do"),
  ("Owl's Lullaby", "la mi sol, la* mi do, mi do sol*"),
  ("The Millpond", "mi* do re sol, sol re la mi, do la sol mi, mi* re la sol"),
  ("North Wind", "sol mi* re do, mi la do re, re la sol mi, re do mi* la"),
  ("Silver Birches", "do* la sol re, sol do la mi, la do re sol, mi la do sol*"),
  ("Snowed In", "sol do re la, re do* mi la, mi la do sol, mi sol* la re"),
  ("Geese Going South", "sol* re do mi, la do sol re, la do mi re, re* mi sol do"),
  ("The Blue Hour", "mi sol do la, re* mi la sol, la mi re* do, do mi re sol"),
  ("Diamond Dust", "re mi* do sol, la do re sol, sol do mi la, la sol* mi re"),
  ("Reindeer Crossing", "sol* re* mi do, la re do mi, sol re do mi, sol re la mi"),
  ("Ring Round the Moon", "mi* do sol la, do re sol mi, re mi la sol, mi* la do sol"),
  ("The Ice House", "do re la sol, re la sol* mi, mi do re la, la sol* re mi"),
  ("Juniper", "do sol mi la*, mi sol re la, re sol mi do, re mi la sol*"),
  ("A Hush of Snow", "do re la* sol, sol do re mi, do la* sol re, do la sol mi"),
  (
    "Solstice",
    "re* do* mi la, do la sol mi, do re sol mi, mi la sol do, re sol la mi, re do la sol",
  ),
  (
    "The Still Waterfall",
    "la* mi re sol, do sol mi re, re la mi sol, re la sol do, do sol* mi re, re la do mi",
  ),
  (
    "Glacier Hymn",
    "re sol do la, do sol la mi, do* re sol mi, la mi do sol, sol re mi la, re mi sol do*",
  ),
  (
    "Polar Night",
    "sol do mi re, sol do la re, la do re mi, la sol do re, mi re* sol do, la sol* mi do",
  ),
  (
    "Northern Lights",
    "re mi la do, mi sol la re, do sol la re, la re* mi do, re mi la sol, re la do sol*",
  ),
  (
    "The Long Thaw",
    "la re sol mi, do re la* sol, sol mi re do, sol la do mi, re mi la sol*, la mi do sol",
  ),
]

// `grid` has the words of the list above, stars and all.
pub data Sheet { title: Text, grid: List<List<Text>> }

pub fn sheet_for(song: Song) -> Sheet {
  (title, rows) = published[song - 1]
  Sheet {
    title,
    grid: rows.split(',').list().map(row => row.trim().split(' ').list().map(word => "{word}")),
  }
}

pub fn Sheet.rows(self) -> Size { @grid.size }
pub fn Sheet.columns(self) -> Size { @grid[0].size }

pub fn Sheet.note(self, row: Size, column: Size) -> Note {
  Note.from_name(@grid[row][column].replace("*", "")) else panic("a sheet has only notes")
}

table semitones(note: Note) -> Int {
  :do  => 0
  :re  => 2
  :mi  => 4
  :sol => 7
  :la  => 9
}

pub fn chime(note: Note) -> Sound { :chime(100 * semitones(note)) }

table slide(step: Step) -> Sound {
  :higher => :slide(1750, 2200)
  :lower  => :slide(1750, 1300)
  :same   => :slide(1750, 1750)
}

pub fn Sheet.row_notes(self, row: Size) -> List<Note> {
  List.filled_by(@columns(), column => @note(row, column))
}

pub fn Sheet.chord(self, row: Size) -> List<Note> { @row_notes(row).sorted_by(semitones) }

pub fn Sheet.steps(self, column: Size) -> List<Step> {
  List.filled_by(@rows() - 1, row => {
    rise = semitones(@note(row + 1, column)) - semitones(@note(row, column))
    if rise > 0 { :higher } else if rise < 0 { :lower } else { :same }
  })
}

pub fn Sheet.whistle(self, column: Size) -> List<List<Sound>> {
  @steps(column).map(step => [slide(step)])
}
