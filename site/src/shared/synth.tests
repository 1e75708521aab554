import test_tabs { open_tab }
import ../room/lessons { Lesson }
import ../testing/player
import ../testing/pupil

// No stand-in is given for the speaker, so this runs the real synthesizer.
test "nothing that a person does at random breaks the page" with test_tabs {
  set_time_limit(120s)
  tab = open_tab("/")
  tab.click("Ring the chord of row 1")
  tab.click("Whistle the steps of column 1")
  player.thaw(tab, 1)
  tab.click("Next song")
  tab.run_random_steps(50)
}

test "nor does anything that a person does at random in the practice room" with test_tabs {
  set_time_limit(120s)
  tab = open_tab("/")
  tab.click("Practice")
  tab.click(pupil.lesson_button(each(Lesson.whistles, :four_notes)))
  tab.run_random_steps(40)
}
