// The practice room's saved streaks, and the round that's being played.
import storage
import ./hat { Hat }
import ./lessons { Choice, Drill }
import ./round { Round, question_count }
import ./saved_streaks
import ./streaks { Streaks }
import ./topic { Topic }
import ../shared/playback
import ../shared/salvage
import ../shared/score

pub type Stage = closed | choosing(suggested: Topic) | asking(Round) | over(Round)

// Streaks are saved apart from the songs, so that neither can damage the other, and so that an
// answer in one tab doesn't cost another its Undo.
const save_key = "icicle-choir-practice"

live saved = storage.slot(save_key, Streaks(), from_text: saved_streaks.read)
live keeper = salvage.keeper(@saved, save_key, @saved.value.was_damaged)

pub live learned = @saved.value
pub var stage = Stage.closed

pub fn dismiss_damage() { @keeper.change(it => it.dismiss_damage()) }

fn go_to(wanted: Stage) {
  playback.silence()
  @stage = wanted
}

pub fn show_lessons(suggested: Topic) { go_to(:choosing(suggested)) }
pub fn leave() { go_to(:closed) }

pub fn forget() { @keeper.change(it => it.forget()) }

pub fn hear(answer: [Choice]) { playback.perform(lessons.score_for(answer)) }

fn draw(topic: Topic) -> Drill { Hat.draw(@learned.tickets(topic)) }

pub fn begin(topic: Topic) {
  go_to(:asking(Round(topic, draw(topic))))
  play_question()
}

pub fn play_question() {
  claim before playback.perform(played) { last Round.question returned made and played == made }

  if @stage is :asking(current) { playback.perform(current.question()) }
}

pub fn press(choice: Choice) {
  if edit @stage is :asking(current) { current.press(choice) }
  match choice {
    :note(note) => playback.ring(note, :bar(note))
    :whistle(step) => playback.perform(score.sample_whistle(step))
  }
}

pub fn check() {
  :asking(current) = edit @stage else return
  verdict = current.check() else return
  @keeper.change(it => it.record(verdict))
}

pub fn play_one_at_a_time(drill: Drill) { playback.perform(lessons.one_at_a_time(drill)) }

pub fn next() {
  :asking(current) = @stage else return
  if current.verdict() is none { return }
  if current.number == question_count { return go_to(:over(current)) }
  var following = copy current
  following.ask(draw(current.topic))
  go_to(:asking(following))
  play_question()
}
