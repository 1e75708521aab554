// Ten questions on one topic.
import ./lessons { Choice, Drill, Lesson }
import ./topic { Topic }
import ../shared/score { Score }

pub const question_count = 10

// Only `Round.check` makes one of these.
pub type Verdict { pub readonly asked: Drill, pub readonly given: List<Choice> }

pub fn Verdict.is_right(self) -> Bool { @given == @asked.answer }

pub fn Verdict.missed(self) -> List<Choice> {
  claim every choice: Choice {
    result.has(choice) == (@asked.answer.has(choice) and not @given.has(choice))
  }

  @asked.answer.filter(choice => not @given.has(choice))
}

pub fn Verdict.extra(self) -> List<Choice> {
  claim every choice: Choice {
    result.has(choice) == (@given.has(choice) and not @asked.answer.has(choice))
  }

  @given.filter(choice => not @asked.answer.has(choice))
}

pub type Mark = right | wrong | missed

pub fn Verdict.mark(self, choice: Choice) -> Mark? {
  claim (result == some(:right)) == (@given.has(choice) and @asked.answer.has(choice))

  // The marks never disagree with the verdict's words.
  claim (result == some(:wrong)) == @extra().has(choice)
  claim (result == some(:missed)) == @missed().has(choice)
  claim if @is_right() { result is none or result == some(:right) }

  match (@given.has(choice), @asked.answer.has(choice)) {
    (true, true) => :right
    (true, false) => :wrong
    (false, true) => :missed
    (false, false) => none
  }
}

// What's asked is private, so until it has a verdict, other modules can only get its score.
pub type Round {
  pub readonly topic: Topic,
  asked: Drill,
  pub readonly number: Int = 1,
  pub readonly picks: List<Choice> = [],
  pub readonly verdicts: List<Verdict> = [],
}
  // Every question is on the topic that the round began with.
  claim @topic.has(@asked)
  claim every method { @topic == old @topic }
  claim 1 <= @number <= question_count
  // Each question has at most one verdict, and none is skipped.
  claim @number - 1 <= @verdicts.size <= @number
  // The picks are the lesson's own, in the same order as an answer's.
  claim @picks == @asked.lesson.choices().filter(choice => @picks.has(choice))
  claim every method except [check] { @verdicts == old @verdicts }
  claim every method except [ask] { @asked == old @asked and @number == old @number }

pub fn Round.new(topic: Topic, first: Drill) -> Round {
  require topic.has(first)
  claim result.topic == topic
  claim result.asked == first and result.picks.is_empty() and result.verdicts.is_empty()

  Round { topic, asked: first }
}

pub fn Round.lesson(self) -> Lesson { @asked.lesson }
pub fn Round.question(self) -> Score { lessons.score_for(@asked.answer) }

// This question's verdict, once it has been checked.
pub fn Round.verdict(self) -> Verdict? { @verdicts.get(@number - 1) }

pub fn Round.press(edit self, pressed: Choice) {
  claim if (old self).verdict() is not none { identical(self, old self) }
  claim if @verdict() is none and @lesson().choices().has(pressed) {
    @picks.has(pressed) != (old @picks).has(pressed) and every other: Choice {
      other == pressed or @picks.has(other) == (@lesson().has_chords() and (old @picks).has(other))
    }
  }

  if @verdict() is not none { return }
  lesson = @asked.lesson
  @picks = lesson.choices().filter(choice => {
    if choice == pressed {
      not @picks.has(choice)
    } else {
      lesson.has_chords() and @picks.has(choice)
    }
  })
}

pub fn Round.can_check(self) -> Bool {
  @verdict() is none and @picks.size == @lesson().picks_needed
}

// Returns each question's verdict just once.
pub fn Round.check(edit self) -> Verdict? {
  claim (result is not none) == ((old self).verdict() is none and @picks.size == @asked.answer.size)
  claim if result is some(verdict) {
    verdict.asked == @asked
      and verdict.given == old @picks
      and @verdict() == result
      and @verdicts == old @verdicts + [verdict]
  } else {
    identical(self, old self)
  }

  // An answer is right just when it has the notes or the whistle that were asked, in whatever order
  // they were picked, and so just when it sounds like the question.
  claim if result is some(verdict) {
    verdict.is_right() == every choice: Choice { @picks.has(choice) == @asked.answer.has(choice) }
  }

  claim if result is some(verdict) {
    verdict.is_right() == (lessons.score_for(@picks)[0].sounds == @question()[0].sounds)
  }

  if not @can_check() { return none }
  verdict = Verdict { asked: @asked, given: @picks }
  @verdicts.push(verdict)
  verdict
}

pub fn Round.ask(edit self, next: Drill) {
  require @verdict() is not none and @number < question_count and next.lesson == @lesson()
  require @topic.has(next)
  claim @asked == next and @number == old @number + 1 and @picks.is_empty() and @verdict() is none

  @asked = next
  @number += 1
  @picks = []
}

pub fn Round.right_count(self) -> Int { @verdicts.count(verdict => verdict.is_right()) }

// Each sound that was ever missed is listed once.
pub fn Round.missed_drills(self) -> List<Drill> {
  claim every drill: Drill {
    result.has(drill)
      == any verdict in @verdicts { verdict.asked == drill and not verdict.is_right() }
  }

  claim every i in 0..result.size {
    every j in 0..i { result[i] != result[j] }
  }

  var missed = List<Drill>()
  for verdict in @verdicts {
    if not verdict.is_right() and not missed.has(verdict.asked) { missed.push(verdict.asked) }
  }

  missed
}

// All that other modules can learn of a round, apart from its sounds.
spec fn look_alike(a: Round, b: Round) -> Bool {
  a.topic == b.topic
    and a.lesson() == b.lesson()
    and a.number == b.number
    and a.picks == b.picks
    and a.verdicts == b.verdicts
    and a.verdict() == b.verdict()
    and a.can_check() == b.can_check()
    and a.right_count() == b.right_count()
    and a.missed_drills() == b.missed_drills()
}

// Until a question is checked, the round looks the same whichever sound it is, whatever is pressed.
pub proof fn keeps_its_secret(a: Round, b: Round, pressed: Choice) {
  require a.topic == b.topic and a.lesson() == b.lesson() and a.number == b.number
  require a.picks == b.picks and a.verdicts == b.verdicts
  claim look_alike(a, b) and look_alike(after_press(a, pressed), after_press(b, pressed))
}

spec fn after_press(round: Round, pressed: Choice) -> Round {
  var after = copy round
  after.press(pressed)
  after
}
