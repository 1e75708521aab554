import test_tabs { open_tab }
import ./player

// No stand-in is given for the speaker, so this runs the real synthesizer.
test "nothing that a person does at random breaks the page" with test_tabs {
  set_time_limit(120s)
  tab = open_tab("/")
  tab.click("Ring the chord of row 1")
  tab.click("Whistle the steps of column 1")
  player.thaw_first_song(tab)
  tab.click("Next song")
  tab.run_random_steps(50)
}
