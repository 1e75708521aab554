// The practice room, which covers the song and leaves it as it was.
import icons { Icon }
import widgets/dialog
import ./lessons { Drill, Lesson }
import ./practice
import ./question { Question }
import ./room_keys
import ./round { Round, question_count }
import ./streaks
import ./teacher { LessonPicture }
import ./topic { Topic }
import ../shared/title_bar { TitleBar }

// `song` has no chords unless the open song's may be practiced.
pub view Room(song_title: Str, song: Topic) {
  live is_song_round =
    practice.stage is :asking(current) | :over(current) and current.topic is :song(_)

  // Another tab can freeze the song again, and a round would then go on naming its chords.
  task end_withdrawn_round {
    run while @is_song_round and song.drills().is_empty()

    practice.show_lessons(song)
  }

  <dialog.Dialog
    class="room"
    aria-label="Practice room"
    on.close={practice.leave()}
    on.keydown={room_keys.handle(event)}
    on.mousedown={
      if practice.stage is :asking(current) { question.keep_focus_onward(current, event) }
    }
  >
    <TitleBar class="title-bar" on.close={practice.leave()}>
      <h2>"Practice"</h2>
      if practice.stage is :asking(current) | :over(current) {
        <button class="ghost" on.click={practice.show_lessons(current.topic)}>
          <Icon name={icons.arrow_left}/>"Lessons"
        </button>
      }
    </TitleBar>
    <div class="floor">
      match practice.stage {
        :closed => {}
        :choosing(suggested) => <Timetable
          suggested={suggested}
          song_title={song_title}
          song={song}
        />
        :asking(current) => <Question current={current}/>
        :over(finished) => <Summary finished={finished}/>
      }
    </div>
  </dialog.Dialog>
}

action ask_to_forget() {
  skip if running

  is_agreed = await dialog.confirm(
    "Forget your practice?",
    detail: "Every streak goes back to 0. Your songs and stars are kept.",
    accept: "Forget it",
    decline: "Keep it",
    is_destructive: true,
  )
  if is_agreed { practice.forget() }
}

view Timetable(suggested: Topic, song_title: Str, song: Topic) {
  <div class="timetable">
    <p>
      "Choose a lesson for ten questions, or press a sound to hear it. Get a sound right three times running, and it's known."
    </p>
    <SongEntry title={song_title} song={song} is_suggested={suggested is :song(_)}/>
    for lesson in Lesson.all {
      topic = Topic.lesson(lesson)
      <section>
        <button
          id="lesson-{lesson.name}"
          class="plain lesson"
          autofocus={topic == suggested}
          on.click={practice.begin(topic)}
        >
          <span class="picture"><LessonPicture lesson={lesson}/></span>
          <b>{lesson.label}</b>
          <small>{practice.learned.tally(topic)}</small>
          <Icon name={icons.arrow_right}/>
        </button>
        <Sounds drills={lesson.drills()}/>
      </section>
    }
    <button class="ghost forget" on.click={ask_to_forget()}>
      <Icon name={icons.eraser}/>"Forget my practice"
    </button>
  </div>
}

view SongEntry(title: Str, song: Topic, is_suggested: Bool) {
  live chords = song.drills()
  live is_available = not @chords.is_empty()

  <section id="this-song">
    <button
      class="plain song"
      aria-disabled={not @is_available}
      aria-describedby={if not @is_available { "thaw-first" }}
      autofocus={is_suggested}
      on.click={if @is_available { practice.begin(song) }}
    >
      <span class="picture"><Icon name={icons.music}/></span>
      <span><b>{song.label()}</b><cite>{title}</cite></span>
      if @is_available {
        <small>{practice.learned.tally(song)}</small>
        <Icon name={icons.arrow_right}/>
      }
    </button>
    if @is_available {
      <Sounds drills={@chords} id_prefix="song-sound"/>
    } else {
      <p id="thaw-first">"Thaw this song first."</p>
    }
  </section>
}

view Summary(finished: Round) {
  live topic = finished.topic
  live missed = finished.missed_drills()

  <div class="summary">
    <div id="summary" class="stack">
      <h3>"You got {finished.right_count()} of {question_count} right"</h3>
      <p>"{@topic.label()}: {practice.learned.tally(@topic)}"</p>
      <p>
        if @missed.is_empty() {
          "You didn't miss a sound."
        } else {
          "Listen again to what you missed:"
        }
      </p>
    </div>
    if not @missed.is_empty() { <Sounds drills={@missed}/> }
    <button class="primary" aria-describedby="summary" autofocus on.click={practice.begin(@topic)}>
      "Another round"
    </button>
  </div>
}

view Sounds(drills: List<Drill>, id_prefix: Literal = "sound") {
  <ul class="sounds">
    for drill in drills {
      streak = practice.learned.get(drill)
      <li>
        <button
          id="{id_prefix}-{drill.name}"
          class="plain sound"
          aria-label="Hear {lessons.names(drill.answer)}, streak {streak} of {streaks.known}"
          on.click={practice.hear(drill.answer)}
        >
          <span>
            for i, choice in drill.answer key i {
              match choice {
                :note(note) => <b data-note={note.name}>{note.name}</b>
                :whistle(step) => <b>{step.name}</b>
              }
            }
          </span>
          <span>
            for pip in 0..streaks.known { <i class.won={pip < streak}></i> }
          </span>
        </button>
      </li>
    }
  </ul>
}
