# The Icicle Choir

A puzzle for beginning musicians, played by ear. Tune a grid of silent icicles from five notes (do,
re, mi, sol and la), and it thaws into a tune. The page synthesizes all of its own sound.

It's written in Stet, whose web pages are experimental. It has only been tried in Chromium.

    stet run --watch       # serves it at http://127.0.0.1:8080
    stet test              # checks the code and runs its tests, some of them in Chromium
    stet test --scripts    # also measures its sound and its looks, with Python 3 and Chromium
    stet prove             # proves its claims
    stet release           # writes the site to site/dist

## Stars, freezing again and saves

These must always hold, within the limits that end this section:

- A player loses a song's star only by asking for a hint or written clues in that song, and an
  attempt with either never wins one.
- Closing something once too often never costs a star.
- A finished grid is cleared only after the player has agreed to it.
- Damage to one song's saved work never costs another song's work, or any award that can be read.

**Written clues belongs to one song.** Each song's switch starts off, and is off again after "Freeze
it again". It's saved with its song, and shows in any tab on that song. Turning it on in a frozen
song costs that attempt's star, and turning it off doesn't give that back. On a thawed grid it costs
nothing, then or later. In an older save every switch starts off, and help on record stays on record.

**No Close is ever over Written clues or Hint,** at any size. So a second click where one was costs
nothing, however late it comes, and the switch still takes one press, and doesn't ask. A dialog
also closes at a click on a song, on an answer or outside it. If the very next click is within 12
pixels of that one, and lands on Written clues or Hint, it does nothing.

**"Freeze it again" asks first.** It says that the grid and its pencil notes will be cleared, and
that the songbook keeps the award, and offers "Keep it" and "Freeze it". The focus starts on "Keep
it", and Escape means the same. The game's keys do nothing while it asks. "Start over" has Undo, so
it doesn't ask.

**A damaged save keeps what can be read.** A song whose work can't be read starts blank, and keeps
its award and its record of help where those can be read. An unreadable award, or an entry for a song
that doesn't exist, is left out. If the last song doesn't exist, song 1 opens. Text that isn't a save
at all gives a fresh start. In each case the page says "Some of your saved progress couldn't be
read." until that's dismissed, and the old text is kept aside as "icicle-choir.unread". A first visit
or a sound older save shows no message. In detail:

- Text that isn't JSON, such as a save with a quote missing, counts as no save at all.
- If a song's record of help can't be read, its work is kept and it can win its star, unless its
  switch is on.
- A song whose work is lost keeps its switch on only if it has help on record.
- A song that's listed twice keeps its first work and its best award.
- A name that a save doesn't have is skipped, with the message, since it may be a damaged one.
- The message outlasts a reload, and dismissing it in one tab dismisses it in all.

**A tab that has missed "Freeze it again"** in another drops a press of Written clues, which would
cost a star though its grid looked thawed.

The owner has accepted these limits:

- A replay can win a star, since playing again is practice.
- A browser's crash may lose the last moves.
- Help is given even when it can't be saved.
- A reload opens the song that any tab chose last.
- Damage that turns one song's number into another's can move or replace its work, help or award.
  That's an exception to the rules about damage and stars.
- A part of a save that's missing altogether counts as empty, with no message.
- A change of song in another tab ends Undo, even after "Start over".
- Keys go by the character that's typed, so some layouts need Shift or lack a key.
- On a phone, the room may open scrolled past "This song's chords".
- The guard against a repeated click also drops the first click on Hint at the spot where a dialog
  was last clicked, when Escape closed that dialog.
- After a click that closes a dialog in the window's top left corner, and one more on the page, that
  guard drops Enter on Hint.

## Windows

This must always hold:

- Every song can be played, and every hint read whole, in any window of at least 320 by 200.

**In any such window, each icicle and bird is at least 32 pixels wide,** and every control can be
reached, by scrolling down if need be. Nothing is cut off at the side or needs sideways scrolling,
with touch or a mouse. In a window that's under 568 wide and under 432 high, the notes and tools wait
below the grid, and only a hint's words stay in sight as it scrolls.

## The practice room

These must always hold:

- Until Check is pressed, only the sound tells the answer. No word, light, count or screen reader's
  label does.
- With or without a high-contrast theme, the room shows nothing of the song's grid.
- An answer is called right exactly when it's the sound that played, and it changes that sound's
  streak alone, once.
- Practice never changes a song's work, help or star, and reveals none of its clues.
- Every question in a round of "This song's chords" is a chord of the open song, and each of its
  chords can come up.
- A chord has one streak, wherever it's asked.
- The five lessons ask and count all of their own sounds, whatever song is open.

**There are five lessons:** Notes (5 sounds), Whistles (3), Two-note chords (10), Three-note chords
(10) and Four-note chords (5). Each sound is exactly what a note, a bird or a bell makes in a song.
"Practice" opens the room, with the focus on the lesson for the open song's chords.

**"This song's chords" is above the lessons,** with the open song's title. It's for a song that the
songbook shows as thawed, with or without its star. It lists that song's chords, once each and in
their lesson's order, each playable and with its streak, and has a count of its own. Otherwise it
lists nothing, can't be started, and says "Thaw this song first." Its round draws on those chords
alone, and one that's in two rows comes no more often for that. Its questions and its score show its
own name and count, "Another round" is of the same kind, and "Lessons" goes back with the focus on
it. Nothing more is saved for it.

**A song that's frozen again lists no chords until it thaws,** except while its Written clues are on,
even if it has its star. If another tab freezes the song again, or hides its clues, a round of its
chords ends as if "Lessons" had been pressed. A thawed grid whose award was lost to damage isn't
thawed in the songbook, so it has to be thawed again before its chords are listed.

**A round is ten questions from one lesson, or from the song's chords.** Each plays once by itself,
and "Play it again" is free. Pressing a note or a whistle sounds it, and picks or unpicks it. In
Notes and Whistles a new pick replaces the old. "Check" works only with one pick, or for a chord, as
many as it has notes.

**After Check** it says "Right" or "Not quite" and names the sound, with a wrong chord's missed and
extra notes. "Hear yours" plays the answer given, and "One at a time" plays and lights a chord's true
notes from low to high. Notes still sound, but the answer can't change. The round ends with its score
and each missed sound, listed once and playable, and offers another round.

**Check marks the notes or whistles, by shape as well as color.** A right pick has a tick, a wrong
pick has a cross, and one that was missed has a ring. "Next" clears the marks. Until Check, each
picked note wears the same small white tick.

**With a high-contrast theme,** light or dark, streaks, picks and marks are as plain as without one.

**Each sound has a streak,** from 0 to 3. A right answer adds one, up to 3, where the sound is known,
and a wrong one makes it 0. Each lesson shows how many are known, and outside a round, its sounds and
their streaks. The songbook shows the matching chord lesson's count beside each group of songs.
"Forget my practice" asks first, and clears only the streaks.

**Weak sounds come most often.** Each question is drawn afresh, with weights of 8, 6, 4 and 1 for
streaks of 0, 1, 2 and 3. A sound may come twice running, and a reload doesn't repeat the series.

**Streaks are saved at each Check** and shared by all tabs, and one tab's answer never erases
another's. Leaving or reloading ends the round, and an unchecked question counts for nothing. An
older save starts at 0, with no message. An unreadable streak becomes 0, with the usual message, and
costs nothing else. Damage to a song costs no streak.

**Opening or leaving the room stops whatever is playing.** The song's keys do nothing meanwhile, and
it's found as it was left, with its Undo and any hint. The room works by keys alone: 1 to 5 pick
notes, 1 to 3 pick whistles, C plays again, and Escape leaves. A question and its verdict fit a 360
by 640 phone without scrolling.

In detail:

- Streaks have a save of their own, "icicle-choir-practice", so that even text that's no longer JSON
  can't cost both songs and streaks. It's read by the same rules as the songs', and its damaged text
  is kept aside as "icicle-choir-practice.unread". A sound that's listed twice keeps its first streak.
- The room covers the whole window, so the message about damage is seen on leaving it.
- "Lessons" goes back to the list, and ends the round as leaving does.
- Each question begins with the focus on "Check", which then moves to "Next", so Enter does both.
  A click or a tap anywhere in a question puts the focus there too. On a button that was reached with
  Tab, Enter and Space press that button.
- A second press unpicks a whistle, as it does a note. A whistle cuts off the question, as one clue
  does another, and a note rings over it.
- The question in Notes comes from an icicle with no note, since a color would give it away.

## How to play

- **Ring a bell** to hear a row's notes as one chord.
- **Ask a bird** to whistle a column from the top down: higher, lower or the same.
- **Choose an icicle and press a note.** One in a scarf is a starting note, and is already in tune.
- **Listen** sounds a note without placing it, and an ear plays your own row or column.
- **Pencil** keeps candidates. The dashed tags keep what you think each chord and step is.
- **Written clues** spells this song's clues out. **Hint** says where to look, and then why.
- **Practice** trains your ear on single notes, whistles and chords, and never costs a star. Once a
  song has thawed, **This song's chords** asks about just those.

The songbook has 36 songs, from 3 rows of 2 to 6 rows of 4. Your work on each is saved in the
browser. "How to play" lists the keys.

## The rules that it keeps

### Proved

Here a *score* is the list of sounds that the page asks its synthesizer to play.

For any grid:

- **A puzzle has exactly one answer.** In it, every row uses just the notes of its chord, once each,
  every column follows its whistle, and the starting notes are in place. No other grid does all that.
- **A chord is true, and conceals its order.** Its score is a single beat of the notes in its own
  row of the answer, once each, and is the same however the row is arranged.
- **A whistle is true, and never leaks a pitch.** Its slides rise and fall as its own column does.
  Columns that rise and fall alike have the same score. Each slide starts and ends at least a
  semitone from every note of the scale, in any octave.
- **Asking for a row's chord or a column's whistle plays that row's or column's score.**
- **Each sound in a score becomes a sine wave** that starts and ends on that sound's pitches. The
  waves that are made for one chord all start together.
- **An ear button's score has just the notes that are on the board** in its row or column.
- **The board counts as thawed exactly when it's full and obeys the clues.**
- **A full grid's marked clues are exactly those that it breaks,** so a wrong one always has a mark.
  No clue is marked sooner.
- **The board keeps each starting note,** whatever is pressed or has been saved.
- **Tuning, penciling, guessing and clearing lose nothing else.** Each leaves every note, pencil note
  and guess in any other place as it was.
- **A hint gives the right note for the right icicle.** It picks one that isn't right yet, and its
  explanation ends with that icicle's note. That its words give the right row and column, and reach
  the player unchanged, is only tested.

For any saved progress:

- **A star takes no hints and no written clues.** A hint, or a frozen song's written clues, is put on
  record as help before it may be shown. No attempt with help on record wins a star, and the only
  action that clears the record is "Freeze it again".
- **A thaw with no help on record always wins the star.** Only a hint, or turning on Written clues in
  a frozen song, puts help on record, and only against that song.
- **A song's chords can't be practiced in an attempt that could still win the star.** They're offered
  exactly when the songbook shows the song as thawed, and either its grid is thawed now or its Written
  clues are on.
- **A song's Written clues switch changes no other song.** It costs nothing on a thawed grid, and is
  off after "Freeze it again".
- **A thawed grid is frozen again only after a yes** to a question. Its words are only tested.
- **No award is ever taken away or lowered,** and recording a move never changes a thawed grid.
- **Only a move or "Freeze it again" changes a song's work.** Help and changing song never do.
- **A move is never saved over work that its tab hasn't seen.** If another tab has changed that song's
  work, the move is dropped.
- **A song that has never thawed counts as begun just when it has a note, a pencil note or a guess.**
- **In a damaged save, each song keeps the first work and record of help that were read for it,** and
  its best award. So if damage gives one song another's number, it can replace that song's work and
  record of help.
- **A save that's found to be damaged stays marked as damaged** until the message is dismissed.

For any round of practice, and any streaks:

- **Until Check, a round looks the same whichever sound is asked.** All of a lesson's questions light
  the same picture for the same time, and no two sound alike. The code that draws the room can't get
  at the question's score.
- **An answer is right exactly when it has the notes or the whistle that were asked,** and its missed
  and extra notes are the true ones. That a question sounds like its name, so that "higher" really
  rises and "do" is a song's do, is only tested.
- **Each note or whistle gets the true mark:** right, wrong, missed or none.
- **Check gives a verdict just when the picks are as many as the sound needs, and once a question.**
  After that, no press changes the answer.
- **Recording a verdict changes the asked sound's streak and no other:** up by one to at most 3, or
  back to 0. The page records only verdicts that Check gave. That it saves each once is only tested.
- **A song's list has the chord of each of its rows, and no other sound,** once each and in their
  lesson's order. That's for any puzzle of 2 to 4 columns. That the room is given the open song's is
  only tested.
- **Every sound of a round's lesson or song can come up, and no other can.** Its weight is 8, 6, 4 or
  1, by its one streak. That each question is a fair draw by the latest weights is only tested.
- **A round lists just the sounds that were missed,** once each.
- **"Forget my practice" runs only after a yes.** Forgetting leaves every streak at 0.
- **In a damaged save, each sound keeps the first streak that was read for it,** or else has 0. The
  save stays marked as damaged until the message is dismissed.

### Where the proofs stop

- **At the screen.** No claim says what a view draws, or which number a button passes. So it's only
  tested that a bell asks for its own row of the open song, that no clue or practice answer is shown
  too soon, that each mark has its own shape, and that a hint goes once it may no longer be true. So
  are the fit in a window, high-contrast themes, the focus, and what a second click lands on.
- **At the speaker.** It's only tested that a performed score reaches the synthesizer, that cents
  become the right frequencies, that each sound is loud enough to hear, that beats start on time,
  and that nothing else is heard.
- **Between a button and its rule.** The rules for stars and streaks are proved, and cover any method
  that's added to `Progress` or `Streaks` later. It's only tested that each button, such as "Forget my
  practice", applies its rule, to the right song and work, and saves the result. So are Undo, Redo
  and "Start over".
- **At reading a save.** Noticing damage, picking out the parts that can be read, showing the message
  and keeping the old text aside are only tested.
- **At the practice room's door.** The compiler keeps the room's own modules from using the open
  song (package.stet), and the page hands them just its title and any chords that may be practiced.
  They share the bell, the notes and the keyboard's module with it, so it's only tested that practice
  leaves a song's save, Undo and hint as they were.
- **At the browser's storage.** Work, stars, streaks and the record of help can all be lost if a save
  fails or is damaged, if the browser crashes, or if two tabs save within a few milliseconds. Only the
  latest damaged text is kept aside, and only if there's room. Anyone can edit their own storage.
- **At searching.** That composing a song or looking for a hint always finishes is only tested. So are
  the reasons in a hint's explanation.
- The claims about what the page calls rest on Stet's experimental model of a page.

### Only tested

- All 36 songs are the ones that were first published, with the same titles, answers and starting
  notes (sheets.tests), and a save in the first release's format still loads.
- Each song needs every one of its starting notes, and can be finished by following the hints, with
  no guessing. A separate solver that tries everything agrees.
- On the page, every bell, bird and written clue of every song matches its sheet (songs.tests).
- In two tabs, a song wins its star just when no help was on a screen (stars.tests).
- In every song, each reason in a hint agrees with a plain model of what a player can know, along
  nine orders of tuning (reasons.tests). A hint goes at each kind of change to the notes.
- "Start over" clears each kind of mark, and Undo brings them back.
- Junk in one song's work, an award or the last song costs nothing else (salvage.tests), and the page
  says so and keeps the old text (damage.tests).
- The question before freezing: its focus, Escape, the keys, a double click and a second tab
  (freezing.tests).
- Each tune lasts under 15 seconds, and sings the rows and then the columns, each note in its place.
- Every note, and every bell and bird of every song, makes one of the practice sounds (lessons.tests).
- Until Check, the words, labels, colors and lights are the same for all of a lesson's sounds, and
  for all of song 1's chords (drawing.tests).
- Every song's list of chords matches its sheet (topic.tests). The entry's words, count, focus and
  rounds, and that freezing the song in any tab takes them away (song_chords.tests).
- The marks' shapes, and their names for a screen reader (badge.tests).
- A round's wording, its score, the counts of known sounds and the fit on a phone (question.tests),
  the room's keys (room_keys.tests), and streaks in two tabs, against a plain count (saving.tests).
- Junk in a streak costs nothing else, and damage to a song costs no streak (damage.tests).
- A second click after closing a dialog asks for no help (closing.tests), and Enter does Check and
  Next wherever a question was last clicked or tapped (enter.tests).
- **The fit in a window.** test/windows.py measures 13 screens in 19 windows each, from 320 by 200 up,
  with a mouse and with touch: the icicles' and birds' widths, that each control and each line of a
  long hint can be scrolled into the clear, that nothing is cut off at the side, and that no Close can
  be over Written clues or Hint. windows.tests plays in the smallest ones.
- **High-contrast themes.** test/themes.py compares pictures, light and dark: the room hides the song,
  streaks have their dots, and picks and marks stand out. Touch and themes are emulated, with one font
  at its usual size.
- Page tests also cover the wording of hints, saving, Undo, the keys and the fit on phones,
  where each press of Hint has to show its icicle.
- **What's really heard.** test/listen.py records the built page through Chromium's Web Audio. It
  checks that the five notes and a song's chords are within 5 cents, that a chord's notes come
  together, that slides go the right way, that a clue cuts off the last, and that the longest tune
  and a flurry of notes don't clip. It also checks that a practice note, chord and whistle match a
  song's, that visits get different questions, and that opening or leaving the room brings silence.
  It's the only check on the sound that synth.stet makes, and `stet test` leaves it out unless it's
  given `--scripts`.

### Checked as it runs

- A clue's row or column has to be in the grid, and a tune has to have 2 to 4 columns.
- Each question has to be from its round's own lesson or song, and the next has to follow a verdict.

Nothing checks that it sounds pleasant, and nobody has listened to it yet.

## Choices that the brief left open

- The scale is C major pentatonic, named in solfège so that the order from low to high is plain.
- A whistle is a separate slide for each step, always from the same pitch and of the same size. A
  running melody would suggest distances that the clue doesn't mean.
- A row has at most four icicles, since a chord of five would always be the whole scale.
- Clues that don't match are marked only when the grid is full. A note that's twice in a row is
  marked at once.
- A song earns a star if it's thawed with no hints and no written clues. "Start over" doesn't forget
  help that was taken, but "Freeze it again" does. A thawed grid can't be changed until then.
- Undo goes back no further than the last reload, change of song or change from another tab.

## The code

The page is in site/src, and the scripts that listen to it and look at it are in test.

| Part | Files |
|-|-|
| The rules | scale, clues, deduce, puzzle, songbook, board, hints, progress, salvage |
| The rules of practice | lessons, topic, round, streaks, hat (a port, at which tests choose the questions) |
| The music, as plain data | score, rehearsal, tune, waves |
| The sound | speaker (a port, which tests listen at), synth, playback |
| The state | game, practice, keyboard, stray (a click that repeats the one that closed a dialog) |
| The views | app, grid, icicle, callers, tags, controls, coach, contents, help, scenery, room, question, badge |

It uses Stet's look, icons, dialog, tooltips, shortcuts and undo. It leaves out data_table and
list_keys, since the grid is a game board with two directions and not a list of records, and a
lesson's sounds are a few buttons; tabs, since the whole songbook fits in one dialog, and all five
lessons show their sounds at once; and toasts, since messages belong beside the notes and have to
stay while they're being followed. The one about a damaged save isn't a toast either, since that
would sit over the notes on a phone until it's dismissed.
