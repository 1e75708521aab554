// The practice room's saved streaks, and the round that's being played.
import storage
import ./lessons { Choice }
import ./playback
import ./streaks { Streaks }

// Streaks are saved apart from the songs, so that neither can damage the other, and so that an
// answer in one tab doesn't cost another its Undo.
const save_key = "icicle-choir-practice"

live saved = storage.slot(save_key, Streaks())

pub live learned = @saved.value
pub var is_open = false

pub fn open() {
  playback.silence()
  @is_open = true
}

pub fn leave() {
  playback.silence()
  @is_open = false
}

pub fn hear(answer: [Choice]) { playback.perform(lessons.score_for(answer)) }
