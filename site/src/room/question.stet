// One question of a round, and its verdict.
import browser
import icons { Icon }
import ./badge { Badge }
import ./lessons { Lesson }
import ./practice
import ./round { Round, Verdict, question_count }
import ./teacher { Teacher }
import ../shared/bars { Bar, Bars }
import ../shared/pictures { arrow_for }
import ../shared/scale { Note, Step }

pub view Question(current: Round) {
  live lesson = current.lesson()
  live is_checked = current.verdict() is not none

  <div class="question">
    <hgroup>
      <h3>"Question {current.number} of {question_count}"</h3>
      <p>"{current.topic.label()}: {practice.learned.tally(current.topic)}"</p>
    </hgroup>
    <Teacher lesson={@lesson} on.press={practice.play_question()}/>
    <div id="verdict" role="status">
      if current.verdict() is some(verdict) {
        <strong class.right={verdict.is_right()}>
          if verdict.is_right() { "Right" } else { "Not quite" }
        </strong>
        for line in explanation(verdict) { <p>{line}</p> }
      } else {
        <p>{instruction(@lesson)}</p>
      }
    </div>
    <div class="replays">
      if current.verdict() is some(verdict) {
        <button on.click={practice.hear(verdict.given)}>
          <Icon name={icons.ear}/>"Hear yours"
        </button>
        if @lesson.has_chords() {
          <button on.click={practice.play_one_at_a_time(verdict.asked)}>
            <Icon name={icons.music}/>"One at a time"
          </button>
        }
      }
    </div>
    if @lesson == :whistles {
      <Whistles current={current}/>
    } else {
      <Notes current={current}/>
    }
    <div class="onward">
      // Check holds the focus even while it doesn't work, so that Enter is all it takes to go on.
      <button
        id="check"
        class.primary={not @is_checked}
        aria-disabled={not current.can_check()}
        autofocus={not @is_checked}
        on.click={practice.check()}
      >
        "Check"
      </button>
      // If Next were `disabled`, it would swallow a press, and the focus would fall off Check.
      <button
        id="next"
        class.primary={@is_checked}
        aria-disabled={not @is_checked}
        tabindex={if @is_checked { 0 } else { -1 }}
        autofocus={@is_checked}
        on.click={practice.next()}
      >
        "Next"<Icon name={icons.arrow_right}/>
      </button>
    </div>
  </div>
}

// A mouse or a finger leaves the focus on Check or Next, wherever it presses, so that Enter goes on
// working. Scrolling to that button would move the target out from under the press.
pub fn keep_focus_onward(current: Round, press: PointerEvent) {
  press.prevent_default()
  id = if current.verdict() is none { "check" } else { "next" }
  if document.get_element_by_id(id) is some(button) { button.focus(prevent_scroll: true) }
}

view Notes(current: Round) {
  <Bars>
    for note in Note.all {
      mark = current.verdict()?.mark(:note(note))
      <Bar
        note={note}
        class="choice"
        class.marked={mark is not none}
        aria-pressed={current.picks.has(:note(note))}
        on.click={practice.press(:note(note))}
      >
        {note.name}
        if mark is some(shown) { <Badge mark={shown}/> }
      </Bar>
    }
  </Bars>
}

view Whistles(current: Round) {
  <div class="whistles" role="group" aria-label="Whistles">
    for step in Step.all {
      <button
        aria-pressed={current.picks.has(:whistle(step))}
        on.click={practice.press(:whistle(step))}
      >
        <Icon name={arrow_for(step)}/>{step.name}
        if current.verdict()?.mark(:whistle(step)) is some(mark) { <Badge mark={mark}/> }
      </button>
    }
  </div>
}

fn instruction(lesson: Lesson) -> Text {
  match lesson {
    :notes => "Pick the note that you hear."
    :whistles => "Pick the way that the whistle goes."
    else => "Pick the {lesson.picks_needed} notes that you hear."
  }
}

fn explanation(verdict: Verdict) -> List<Text> {
  name = lessons.names(verdict.asked.answer)
  match verdict.asked.lesson {
    :notes => ["The note was {name}."]
    :whistles => ["The whistle was {if verdict.asked == :same { "the same" } else { name }}."]
    _ if verdict.is_right() => ["The chord was {name}."]
    else => [
      "The chord was {name}.",
      "Missed: {lessons.names(verdict.missed())}. Extra: {lessons.names(verdict.extra())}.",
    ]
  }
}
