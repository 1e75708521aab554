// The icicle, bird or bell that stands for a lesson, and asks its questions.
import ./icicle { Icicle }
import ./lessons { Lesson }
import ./pictures { BellPicture, BirdPicture, Caller }
import ./playback

pub view Teacher(lesson: Lesson, on.press) {
  <Caller class="teacher" is_calling={playback.singers.has(:teacher)} on.click={on.press()}>
    <LessonPicture lesson={lesson}/>"Play it again"
  </Caller>
}

// A lesson's icicle is one with no note, since a color or a length would give a question away.
pub view LessonPicture(lesson: Lesson) {
  match lesson {
    :notes => <Icicle note={none}/>
    :whistles => <BirdPicture/>
    else => <BellPicture/>
  }
}
