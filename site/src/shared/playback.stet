// Plays scores, and keeps track of who is singing so that the page can show it.
import ./scale { Note }
import ./score { Score, Singer }
import ./speaker { Speaker }

var in_score: List<Singer> = []
var soloist: Singer? = none

pub live singers = if @soloist is some(singer) { @in_score + [singer] } else { @in_score }

// One clue at a time is enough to listen to, so this cuts off whatever came before.
pub action perform(score: Score) {
  restart if running

  Speaker.hush()
  Speaker.play(score)
  for beat in score {
    @in_score = beat.singers
    await sleep(beat.length)
  }

  @in_score = []
}

pub fn silence() {
  perform([])
  @soloist = none
}

// A single note rings over everything else, so that it can be tried against a chord.
pub action ring(note: Note, singer: Singer) {
  restart if running

  beat = score.solo(note, singer)
  Speaker.play([beat])
  @soloist = singer
  await sleep(beat.length)
  @soloist = none
}
