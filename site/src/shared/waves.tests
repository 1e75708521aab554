import ./clues { Clues }
import ./scale { Note, Step }

fn is_near(found: F64, wanted: F64) -> Bool { (found / wanted - 1.0).abs() < 0.0001 }

fn peak(wave: Wave) -> F64 { wave.volume_changes[0].to }

// The waves that are over half as loud as the loudest, which are the ones that an ear names.
fn loudest(waves: List<Wave>) -> List<Wave> {
  waves.filter(wave => waves.all(other => peak(wave) > peak(other) / 2.0))
}

fn last_hertz(wave: Wave) -> F64 { wave.pitch_changes.last()?.to else wave.hertz }

table concert_pitch(note: Note) -> F64 {
  :do  => 523.25
  :re  => 587.33
  :mi  => 659.26
  :sol => 783.99
  :la  => 880.0
}

test "each note chimes at concert pitch, in every octave that the tune uses" {
  note = each(Note.all)
  (octaves, ratio) = each((-1, 0.5), (0, 1.0), (1, 2.0))
  beat = Beat { sounds: [:chime(note.cents + octaves * 1200)], singers: [], length: 1s }
  [wave] = loudest(waves_for([beat])) else panic("a chime isn't one note")
  expect is_near(wave.hertz, concert_pitch(note) * ratio) and last_hertz(wave) == wave.hertz
}

test "all that lasts of a chime is its note, in one octave or another" {
  note = each(Note.all)
  for wave in waves_for([score.solo(note, :bar(note))]).filter(wave => wave.length > 100ms) {
    expect [1.0, 2.0, 4.0].any(ratio => is_near(wave.hertz, concert_pitch(note) * ratio))
  }
}

test "a chord's notes start together, and are as loud and as long as each other" {
  notes = loudest(waves_for(score.chord_score(Clues.of([[:la, :do, :sol, :re]]), 0)))
  expect notes.size == 4
  for i, note in [Note.do, :re, :sol, :la] {
    expect is_near(notes[i].hertz, concert_pitch(note))
    expect Wave { ..notes[i], hertz: notes[0].hertz } == notes[0]
  }
}

test "a whistle holds one pitch, and then slides the way that its step goes" {
  (step, end) = each((Step.higher, 1864.66), (Step.lower, 1108.73), (Step.same, 1437.85))
  [wave] = waves_for(score.sample_whistle(step)) else panic("a whistle isn't one wave")
  [hold, glide] = wave.pitch_changes else panic("a whistle doesn't hold and then slide")
  expect is_near(wave.hertz, 1437.85) and hold.to == wave.hertz and is_near(glide.to, end)

  // Both ends are heard at full volume.
  [rise, sustain, _] = wave.volume_changes else panic("a whistle doesn't rise, stay and fall")
  expect rise.at < hold.at < glide.at < sustain.at and rise.to == sustain.to and rise.to > 0.05
}

test "each beat starts when those before it are over, rests included" {
  beats = [
    Beat { sounds: [:chime(0)], singers: [], length: 600ms },
    Beat { sounds: [], singers: [], length: 250ms },
    Beat { sounds: [:chime(900)], singers: [], length: 1s },
    Beat { sounds: [:chime(400)], singers: [], length: 1s },
  ]
  expect loudest(waves_for(beats)).map(wave => wave.start) == [0ms, 850ms, 1850ms]
}

test "there's a silence between a bird's slides, so that they can be counted" {
  [first, second] = waves_for(score.whistle_score(Clues.of([[:do], [:do], [:do]]), 0))
    else panic("two steps aren't two waves")
  expect second.start - (first.start + first.length) >= 200ms
}

test "every wave dies away before it stops, so that none ends in a click" {
  for wave in waves_for([score.solo(:do, :bar(:do))] + score.sample_whistle(:higher)) {
    expect wave.volume_changes.last() is some(last) and last.to <= 0.0001 and last.at <= wave.length
  }
}
