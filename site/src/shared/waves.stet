// Turns a score into sine waves. They're plain data, so claims and tests can say what's heard.
import ./score { Beat, Score, Sound, octave }

// Do is the C above middle C.
const do_hertz = 523.25

// An exponential fade can't reach zero.
const inaudible = 0.0001

pub type Curve = jump | straight | exponential

// A pitch or a volume gets `to` a value, `at` this long after its wave starts.
pub data Change { at: Duration, to: F64, curve: Curve }

// A wave starts in silence, at the pitch `hertz`. `start` counts from the start of its score.
pub data Wave {
  start: Duration,
  length: Duration,
  hertz: F64,
  pitch_changes: List<Change> = [],
  volume_changes: List<Change>,
}

data Partial { ratio: F64, volume: F64, length: Duration }

// The overtones that last are octaves, since any other would sound like an extra note of a chord.
// The last is the tick of ice being struck, which is over too soon to have a pitch.
const chime_partials = [
  Partial { ratio: 1.0, volume: 1.0, length: 4800ms },
  Partial { ratio: 2.0, volume: 0.22, length: 1800ms },
  Partial { ratio: 4.0, volume: 0.1, length: 700ms },
  Partial { ratio: 9.4, volume: 0.06, length: 60ms },
]

fn hertz(cents: Int) -> F64 { do_hertz * (F64(cents) / F64(octave)).exp2() }

expect hertz(octave) == 2.0 * do_hertz
expect (hertz(900) - 880.0).abs() < 0.01

pub fn waves_for(score: Score) -> List<Wave> {
  claim every beat in score { carries_all(result, beat.sounds) }

  var waves = List<Wave>(), start = 0ms
  for beat in score {
    waves.append(beat_waves(beat, start))
    start += beat.length
  }

  waves
}

// Whether a wave begins and ends on a sound's own pitches.
spec fn carries(wave: Wave, sound: Sound) -> Bool {
  match sound {
    :chime(cents) => identical(wave.hertz, hertz(cents)) and wave.pitch_changes.is_empty()
    :slide(from, to) => identical(wave.hertz, hertz(from))
      and wave.pitch_changes.last() is some(change)
      and identical(change.to, hertz(to))
  }
}

spec fn carries_all(waves: [Wave], sounds: [Sound]) -> Bool {
  every sound in sounds {
    any wave in waves { carries(wave, sound) }
  }
}

fn beat_waves(beat: Beat, start: Duration) -> List<Wave> {
  // No sound is left out, and none comes before another to give away an order.
  claim carries_all(result, beat.sounds)
  claim every wave in result { wave.start == start }

  // This keeps a chord about as loud as a single note.
  volume = 0.3 / F64(max(beat.sounds.size, 1)).sqrt()
  var waves = List<Wave>()
  for sound in beat.sounds {
    match sound {
      :chime(cents) => waves.append(chime(cents, start, volume))
      :slide(from, to) => waves.push(slide(from, to, start))
    }
  }

  waves
}

fn chime(cents: Int, start: Duration, volume: F64) -> List<Wave> {
  claim result.size > 0 and carries(result[0], :chime(cents))
  claim every wave in result { wave.start == start }

  chime_partials.map(partial => Wave {
    start,
    length: partial.length,
    hertz: hertz(cents) * partial.ratio,
    volume_changes: [
      Change { at: 4ms, to: volume * partial.volume, curve: :straight },
      Change { at: partial.length, to: inaudible, curve: :exponential },
    ],
  })
}

// The whistle holds its first pitch for a moment, so that the ear has something to compare with.
fn slide(from: Int, to: Int, start: Duration) -> Wave {
  claim carries(result, :slide(from, to)) and result.start == start

  Wave {
    start,
    length: 560ms,
    hertz: hertz(from),
    pitch_changes: [
      Change { at: 160ms, to: hertz(from), curve: :jump },
      Change { at: 360ms, to: hertz(to), curve: :exponential },
    ],
    volume_changes: [
      Change { at: 50ms, to: 0.09, curve: :straight },
      Change { at: 450ms, to: 0.09, curve: :jump },
      Change { at: 550ms, to: 0.0, curve: :straight },
    ],
  }
}
