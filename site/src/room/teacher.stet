// The icicle, bird or bell that stands for a lesson, and asks its questions.
import ./lessons { Lesson }
import ../shared/icicle { Icicle }
import ../shared/pictures { BellPicture, BirdPicture, Caller }
import ../shared/playback

pub view Teacher(lesson: Lesson, on.press) {
  <Caller class="teacher" is_calling={playback.singers.has(:teacher)} on.click={on.press()}>
    <LessonPicture lesson={lesson}/>"Play it again"
  </Caller>
}

// A lesson's icicle is one with no note, since a color or a length would give a question away.
pub view LessonPicture(lesson: Lesson) {
  match lesson {
    :notes => <Icicle note={none}/>
    :whistles => <BirdPicture/>
    else => <BellPicture/>
  }
}
