# Reviews

## 2027-01-08, at d4d3d22

**No bug was found.** I played the built page in Chromium, and judged its sound by the pitches that
it gave Web Audio. Nobody listened to it, and no other browser or screen reader was tried.

- **All 36 songs:** every bell and bird against its sheet, a thaw by ear, and the list in "This song's
  chords" before and after. Then each again by hints alone: all 414 were right, and none won a star.
- **Practice:** 12 rounds of a song's chords with right and wrong answers, against a plain model of
  the marks, score and streaks. 650 first questions in the ticket's case 3 came 403, 191 and 56 times,
  where 400, 200 and 50 are expected.
- **Doing things twice, and taking them back:** double clicks and taps, a held Enter, the game's keys
  under each dialog, and 900 random moves with Undo, Redo and "Start over" against a model.
- **Two tabs:** answering in turn, freezing a song during the other's round, and coming back to a tab
  with the browser's Back button.
- **Saves:** about 35 damaged ones (cut short, repeated, with parts missing, 2 MB long and 5,000
  deep), and storage that's full or blocked.
- **Small screens,** from 320 by 568 and on their side: the hints of the largest songs. Each lesson's
  verdict fits 360 by 640 with touch.

### For the owner to decide

Each of these was seen. They follow from what README.md says, but could hurt a player.

1. **One wrong digit in song 1's save can cost song 2's work, and give it a star after a hint.** Thaw
   song 1. In song 2, tune row 1, column 2 to mi, and press Hint. In the saved text, change
   `"attempts":[[1,` to `"attempts":[[2,` and reload. The message about damage shows. Song 2 now has
   song 1's notes in place of its own, and thawing it wins the star. "A song that's listed twice keeps
   its first work" allows that, but two of the must-holds don't: damage to one song never costs
   another's work, and an attempt with a hint never wins a star. Which should give way?
2. **A song that already has its star can't be practiced once it's frozen again.** Thaw song 1 by ear,
   freeze it again, and press "Practice". The songbook says "thawed by ear", and the entry says "Thaw
   this song first." The ticket asks for any song that the songbook shows as thawed. README.md's
   question gives the star as the reason for refusing, but here there's no star left to win.
3. **"Start over" can become final with no warning.** Tune an icicle, press "Start over", and then
   choose any other song in a second tab. Undo is now off in the first tab, and the work is gone,
   though the second tab changed nothing in that song. "Start over" doesn't ask because it has Undo.
4. **A save with a whole part missing isn't called damaged.** Thaw song 1, remove `"awards"` from the
   saved text, and reload. The songbook says "0 of 36 thawed", with no message and no copy kept aside.
   A missing `"attempts"`, `"work"` or `"had_help"` is just as silent. It takes an edit by hand.
5. **On a phone, the new entry can be out of sight.** At 360 by 640, thaw song 36 and press
   "Practice". The room opens on Four-note chords, as asked, with "This song's chords" scrolled off
   the top, so a learner may never find it.

### What's called proved

In a scratch copy, `stet prove` passed with all five of these slips in place. README.md now says that
these jobs are only tested.

- A hint's words swap its row and column (`Spot.words`).
- `Progress.take_hint` replaces the hint's explanation with "It is do."
- In practice, "higher" sounds lower and "lower" sounds higher (`lessons.score_for`).
- An unknown name in a save no longer counts as damage (`salvage.read_sound`).
- "Forget my practice" clears nothing (`practice.forget`).
