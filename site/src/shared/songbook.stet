// The songs that there are to tune. Each is composed from a seed, so it's the same for everyone.
import random
import ./clues { Clues, Grid, has_no_repeats, is_singable }
import ./puzzle { Puzzle }
import ./scale { Note, Step }

// A row of five would always have the whole scale for its chord, so four is the widest.
pub table Choir | label: Str | rows: Size | columns: Size | starting_notes: Size {
  duet          | "Duets"    | 3          | 2             | 1
  trio          | "Trios"    | 3          | 3             | 2
  quartet       | "Quartets" | 4          | 4             | 2
  chorale       | "Chorales" | 6          | 4             | 2
}

const titles: List<(Choir, Text)> = [
  (:duet, "First Frost"), (:duet, "Two Mittens"), (:duet, "Robin's Tracks"),
  (:duet, "Breath on the Glass"), (:duet, "Cocoa for Two"), (:duet, "Snowdrop"),
  (:trio, "Under the Eaves"), (:trio, "Three Pine Cones"), (:trio, "The Frozen Pump"),
  (:trio, "Fox at Midnight"), (:trio, "Sled Bells"), (:trio, "Hoarfrost Waltz"),
  (:trio, "Lantern in the Lane"), (:trio, "Hare in the Drift"), (:trio, "Holly and Ivy"),
  (:trio, "The Skater"), (:trio, "Chimney Smoke"), (:trio, "Owl's Lullaby"),
  (:quartet, "The Millpond"), (:quartet, "North Wind"), (:quartet, "Silver Birches"),
  (:quartet, "Snowed In"), (:quartet, "Geese Going South"), (:quartet, "The Blue Hour"),
  (:quartet, "Diamond Dust"), (:quartet, "Reindeer Crossing"), (:quartet, "Ring Round the Moon"),
  (:quartet, "The Ice House"), (:quartet, "Juniper"), (:quartet, "A Hush of Snow"),
  (:chorale, "Solstice"), (:chorale, "The Still Waterfall"), (:chorale, "Glacier Hymn"),
  (:chorale, "Polar Night"), (:chorale, "Northern Lights"), (:chorale, "The Long Thaw"),
]

pub const song_count = 36

// Songs are numbered from 1, and go from the smallest grids to the largest.
pub type Song = Int where 1 <= it <= song_count

pub fn title(song: Song) -> Text { titles[song - 1].1 }
pub fn choir_of(song: Song) -> Choir { titles[song - 1].0 }

pub fn songs_for(choir: Choir) -> List<Song> {
  var songs = List<Song>()
  for song in 1..=song_count {
    if choir_of(song) == choir { songs.push(song) }
  }

  songs
}

// Draws grids until one makes a good puzzle for the song's choir.
pub fn compose(song: Song) -> Puzzle {
  choir = choir_of(song)
  var rng = random.new(song)
  loop {
    answer = draw_grid(edit rng, choir)
    if not is_varied(Clues.of(answer)) { continue }
    var order = Clues.of(answer).spots()
    rng.shuffle(edit order)
    puzzle = Puzzle(answer, order)
    if puzzle.clues.starting_notes.size == choir.starting_notes { return puzzle }
  }
}

// A dull grid sings a chord twice running, or is missing one of the three kinds of step.
fn is_varied(clues: Clues) -> Bool {
  for row in 1..clues.rows() {
    if clues.chords[row] == clues.chords[row - 1] { return false }
  }

  Step.all.all(step => clues.contours.any(contour => contour.has(step)))
}

fn draw_grid(edit rng: random.Rng, choir: Choir) -> Grid {
  claim is_singable(result)

  var grid = Grid()
  while grid.size < choir.rows { grid.push(draw_row(edit rng, choir.columns)) }

  grid
}

fn draw_row(edit rng: random.Rng, size: Size) -> List<Note> {
  claim result.size == size and has_no_repeats(result)

  var row = List<Note>()
  while row.size < size {
    note = Note.all[rng.below(Note.all.size)]
    if not row.has(note) { row.push(note) }
  }

  row
}
