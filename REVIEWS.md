# Reviews

## 2027-01-08, at d4d3d22

**No bug was found.** I played the built page in Chromium, and judged its sound by the pitches that
it gave Web Audio. Nobody listened to it, and no other browser or screen reader was tried.

- **All 36 songs:** every bell and bird against its sheet, a thaw by ear, and the list in "This song's
  chords" before and after. Then each again by hints alone: all 414 were right, and none won a star.
- **Practice:** 12 rounds of a song's chords with right and wrong answers, against a plain model of
  the marks, score and streaks. 650 first questions in the ticket's case 3 came 403, 191 and 56 times,
  where 400, 200 and 50 are expected.
- **Doing things twice, and taking them back:** double clicks and taps, a held Enter, the game's keys
  under each dialog, and 900 random moves with Undo, Redo and "Start over" against a model.
- **Two tabs:** answering in turn, freezing a song during the other's round, and coming back to a tab
  with the browser's Back button.
- **Saves:** about 35 damaged ones (cut short, repeated, with parts missing, 2 MB long and 5,000
  deep), and storage that's full or blocked.
- **Small screens,** from 320 by 568 and on their side: the hints of the largest songs. Each lesson's
  verdict fits 360 by 640 with touch.

### For the owner to decide

Each of these was seen. They follow from what README.md says, but could hurt a player.

1. **One wrong digit in song 1's save can cost song 2's work, and give it a star after a hint.** Thaw
   song 1. In song 2, tune row 1, column 2 to mi, and press Hint. In the saved text, change
   `"attempts":[[1,` to `"attempts":[[2,` and reload. The message about damage shows. Song 2 now has
   song 1's notes in place of its own, and thawing it wins the star. "A song that's listed twice keeps
   its first work" allows that, but two of the must-holds don't: damage to one song never costs
   another's work, and an attempt with a hint never wins a star. Which should give way?
2. **A song that already has its star can't be practiced once it's frozen again.** Thaw song 1 by ear,
   freeze it again, and press "Practice". The songbook says "thawed by ear", and the entry says "Thaw
   this song first." The ticket asks for any song that the songbook shows as thawed. README.md's
   question gives the star as the reason for refusing, but here there's no star left to win.
3. **"Start over" can become final with no warning.** Tune an icicle, press "Start over", and then
   choose any other song in a second tab. Undo is now off in the first tab, and the work is gone,
   though the second tab changed nothing in that song. "Start over" doesn't ask because it has Undo.
4. **A save with a whole part missing isn't called damaged.** Thaw song 1, remove `"awards"` from the
   saved text, and reload. The songbook says "0 of 36 thawed", with no message and no copy kept aside.
   A missing `"attempts"`, `"work"` or `"had_help"` is just as silent. It takes an edit by hand.
5. **On a phone, the new entry can be out of sight.** At 360 by 640, thaw song 36 and press
   "Practice". The room opens on Four-note chords, as asked, with "This song's chords" scrolled off
   the top, so a learner may never find it.

### What's called proved

In a scratch copy, `stet prove` passed with all five of these slips in place. README.md now says that
these jobs are only tested.

- A hint's words swap its row and column (`Spot.words`).
- `Progress.take_hint` replaces the hint's explanation with "It is do."
- In practice, "higher" sounds lower and "lower" sounds higher (`lessons.score_for`).
- An unknown name in a save no longer counts as damage (`salvage.read_sound`).
- "Forget my practice" clears nothing (`practice.forget`).

## 2027-01-09, at 5d1864b

**Three bugs were found, all in how the page is drawn.** None loses work or gives a wrong answer. I
played the built page in Chromium, where the sizes, touch, contrast themes and keyboards were
emulated. No real phone, other browser or screen reader was tried, and nobody listened.

### Bugs, worst first

1. **In a small window that's wider than it's tall, the icicles and birds vanish.** Open the page at
   390 by 380 with nothing saved, as in half of a phone's split screen. Song 1's grid should be there
   to play, as it is at 390 by 391, where each icicle is 100 pixels wide. Instead every icicle and
   bird is 0 pixels wide, only the bells, tags and ears show, and the song can't be played. At 412 by
   380, song 1's icicles are 4 pixels wide. It happens with a mouse too: at 455 by 217, which is a
   1366 by 650 window zoomed to 300%, song 19's are 6 pixels wide, and at 427 by 240 they're 0.
2. **With a high-contrast theme, every streak looks like 0, and the practice room is see-through.**
   Turn on forced colors, light or dark (DevTools, Rendering, "forced-colors: active"). Save
   `{"streaks":[["do",3],["re",1]]}` as "icicle-choir-practice", reload, and press "Practice".
   README.md says that each lesson shows its sounds' streaks, and that the room covers the whole
   window. Instead do, re and mi each have three empty dots, though Notes says "1 of 5 known". The
   song's grid, words and buttons show through the lessons and every question, and at 1280 by 720
   "Lessons" is printed over "Written clues".
3. **On a touch phone on its side, the notes and messages run off the right of the screen.** At 844
   by 390 with touch, open song 19 and press Hint twice. The whole hint should be readable. Instead
   the ends of its lines are cut off, so it ends "row 1, column 4 is so", and the la bar and "Start
   over" are cut too. They stick out by 12 pixels, at each of five sizes from 568 by 320 to 915 by
   412, and the page is that much wider than the screen. With a mouse they fit. The font was
   Liberation Sans, so the amount may differ on a real phone.

### For the owner to decide

Each of these was seen. The last review's five cases are still open.

1. **Pressing the room's Close once too often can cost a star.** At 1366 by 768, Close is right over
   "Written clues". A double click is safe, but a second, separate click turns the clues on, and the
   star is gone with no question.
2. **After a pick with the mouse, Enter takes the pick back.** In Notes, click do and press Enter. Do
   is unpicked and nothing is checked, though "How to play" says that Enter does Check and Next.
3. **Some keyboards can't use the keys as they're listed.** On a Russian layout the C key does
   nothing, and on a French or Czech one the notes' keys need Shift.
4. **A thawed grid can say "Thaw this song first."** Thaw song 1, change `by_ear` to `by_eat` in the
   save, and reload. The page says "It thaws!", and the room refuses its chords. README.md allows it,
   but nothing tells the player that the way out is "Freeze it again".

### What else was tried, and held

- **Live sound,** metered at a real AudioContext: waking after it's suspended, silence after a change
  of song, and a bell after 1,500 quick presses. A song also thaws with no Web Audio at all.
- **Earlier releases:** saves made by playing the builds of 0617a82, 382ffaa and fc4a029 keep their
  work, stars and help. A tab left open on one of them spoils nothing in the new save.
- **About 4,000 random clicks, keys and reloads in two tabs.** No award was lost, no help went
  unrecorded or won a star, the room changed no song, and the page raised no error.
- **Keys:** after the focused button is disabled or removed, with Ctrl, Alt, Meta, Caps Lock and the
  number pad, and Escape on a question that's over the room.
- **Double clicks and taps that close a dialog** don't reach the switch or the notes beneath it.
- **Storage:** cleared during a song, full during a round, and changed while a tab was frozen.
