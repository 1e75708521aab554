# The Icicle Choir

The Icicle Choir is a puzzle that trains a beginning musician's ear. You tune a grid of silent
icicles by listening to chords and whistles, and when every icicle is right, the grid thaws into a
tune. It has 36 songs, from 3 rows of 2 icicles to 6 rows of 4, and a room for practicing single
sounds. It's a web page that synthesizes all of its own sound, and saves your work in the browser.

## How to run it

The page is written in Stet, whose web pages are experimental, and it has only been tried in
Chromium. Run this command at the top of the project, and open http://127.0.0.1:8080 with your sound
on.

    stet run --watch

These commands check the page and publish it.

    stet test              # checks the code and runs its tests, some of them in Chromium
    stet test --scripts    # also measures its sound and its looks, with Python 3 and Chromium
    stet prove             # proves its claims
    stet release           # writes the site to site/dist

## How to play

Each icicle sings one of five notes. From low to high, they are do, re, mi, sol and la. To tune an
icicle, choose it and press a note. Three kinds of clue lead to just one answer, so you never need
to guess.

- **A bell** rings its row's notes together as a chord. The row uses exactly those notes, once each,
  but the bell doesn't say in what order.
- **A bird** whistles its column from the top down. Each whistle says whether the next icicle is
  higher, lower or the same, but never which note it is.
- **An icicle in a scarf** is a starting note, and is already in tune.

### An example: thawing song 1

On a first visit the page opens on song 1, "First Frost". Ring its three bells and ask its two
birds. To find a chord's notes, choose Listen and try each note against it. This is what you'll
hear.

| Row | Its bell rings | Column 1's bird whistles | Column 2's bird whistles |
|-|-|-|-|
| 1 | mi and la | | |
| 2 | re and mi | the same as row 1 | lower than row 1 |
| 3 | sol and la | higher than row 2 | higher than row 2 |

Now choose Tune, and work it out.

1. Row 3 has sol and la, and its la is already there in a scarf. So tune row 3, column 1 to **sol**.
2. The first bird says that rows 1 and 2 begin with the same note, and the only one that their
   chords share is mi. So tune column 1 of both rows to **mi**.
3. Each of those rows has one note left. Tune row 1, column 2 to **la**, and row 2, column 2 to
   **re**. The second bird agrees, since it goes lower and then higher.

The grid thaws and plays its tune, and the page says "It thaws, and you did it all by ear!" Song 1
now has a star in the songbook, and "Next song" goes on to song 2.

### If you need help

- **An ear** plays your own row or column, so that you can compare it with its clue.
- **Pencil** keeps the notes that an icicle might be. The dashed tags keep what you think each chord
  and each step is.
- **Hint** says where to look, and a second press says why. **Written clues** spells out the song's
  clues. Either one costs the song's star, until you thaw it and choose "Freeze it again".
- **Practice** plays you notes, whistles and chords to name, and never costs a star. Once a song has
  thawed, **This song's chords** asks about just those.
- **How to play**, in the top bar, lists the keys.

## The rules

SPEC.md gives the rules of the puzzle. These are the rest.

### What must always hold

These hold within the accepted limits, which are listed below.

- A player loses a song's star only by asking for a hint or written clues in that song, and an
  attempt with either never wins one.
- Closing something once too often never costs a star.
- A finished grid is cleared only after the player has agreed to it.
- Damage to one song's saved work never costs another song's work, or any award that can be read.
- Every song can be played, and every hint read whole, in any window of at least 320 by 200.
- Practice never changes a song's work, help or star, and reveals none of its clues.
- With or without a high-contrast theme, the practice room shows nothing of the song's grid.
- Until Check is pressed, only the sound tells a question's answer. No word, light, count or screen
  reader's label does.
- An answer is called right exactly when it's the sound that played, and it changes that sound's
  streak alone, once.
- A chord has one streak, wherever it's asked.
- Every question in a round of "This song's chords" is a chord of the open song, and each of its
  chords can come up.
- The five lessons ask and count all of their own sounds, whatever song is open.

### Songs and stars

**The scale is C major pentatonic,** named in solfège so that the order from low to high is plain. A
row has at most four icicles, since a chord of five would always be the whole scale. A whistle is a
separate slide for each step, always from the same pitch and of the same size, since a running
melody would suggest distances that the clue doesn't mean.

**Clues that don't match are marked only when the grid is full.** A note that's twice in a row is
marked at once.

**A song earns a star if it's thawed with no hints and no written clues.** The page keeps a record
of such help. "Start over" doesn't forget it, but "Freeze it again" does.

**Written clues belongs to one song.** Its switch starts off, takes one press, and is off again
after "Freeze it again". It's saved with its song, and shows in any tab on that song. Turning it on
in a frozen song counts as help, and turning it off doesn't undo that. On a thawed grid it costs
nothing, then or later, so a tab that has missed "Freeze it again" in another drops the press.

**A thawed grid can't be changed until "Freeze it again", which asks first.** It says that the grid
and its pencil notes will be cleared, and that the songbook keeps the award, and offers "Keep it"
and "Freeze it". The focus starts on "Keep it", and Escape means the same. The game's keys do
nothing while it asks.

**Undo** goes back no further than the last reload, change of song or change from another tab. It
also takes back "Start over", which is why that doesn't ask.

**No Close is ever over Written clues or Hint,** in any window. So a second click where one was
costs nothing, however late it comes. A dialog also closes at a click on a song, on an answer or
outside it, and those have a guard against a repeated click. If the very next click is within 12
pixels, and lands on Written clues or Hint, it does nothing.

### The practice room

**There are five lessons:** Notes (5 sounds), Whistles (3), Two-note chords (10), Three-note chords
(10) and Four-note chords (5). Each sound is exactly what a note, a bird or a bell makes in a song.
"Practice" opens the room, with the focus on the lesson for the open song's chords.

**The room covers the whole window, and opening or leaving it stops whatever is playing.** The
song's keys do nothing meanwhile, and the song is found as it was left, with its Undo and any hint.

**A round is ten questions from one lesson, or from the song's chords.** Each plays once by itself,
and "Play it again" is free. The question in Notes comes from an icicle with no note, since a color
would give it away. The round ends with its score and each missed sound, listed once and playable,
and offers another round of the same kind. Leaving, reloading or going back by "Lessons" ends it
early, and an unchecked question counts for nothing.

**Pressing a note or a whistle sounds it, and picks or unpicks it.** A note rings over the question,
and a whistle cuts it off, as one clue does another. In Notes and Whistles a new pick replaces the
old. Each picked note wears the same small white tick until Check, which works only with one pick,
or for a chord, as many as it has notes.

**Check says "Right" or "Not quite" and names the sound,** with a wrong chord's missed and extra
notes. It marks the notes or whistles by shape as well as color, until "Next". A right pick has a
tick, a wrong pick has a cross, and one that was missed has a ring. "Hear yours" plays the answer
given, and "One at a time" plays and lights a chord's true notes from low to high. Notes still
sound, but the answer can't change.

**Each sound has a streak,** from 0 to 3. A right answer adds one, up to 3, where the sound is
known, and a wrong one makes it 0. Each lesson shows how many are known, and outside a round, its
sounds and their streaks. The songbook shows the matching chord lesson's count beside each group of
songs. "Forget my practice" asks first, and clears only the streaks.

**Weak sounds come most often.** Each question is drawn afresh, with weights of 8, 6, 4 and 1 for
streaks of 0, 1, 2 and 3. A sound may come twice running, and a reload doesn't repeat the series.

**"This song's chords" is above the lessons,** with the open song's title. It lists that song's
chords, once each and in their lesson's order, each playable and with its streak. A chord that's in
two rows comes no more often for that. The entry, its questions and its score show its own name and
count, and "Lessons" goes back with the focus on it.

**It's only for a song that the songbook shows as thawed,** with or without its star, and only while
the grid is thawed or its Written clues are on. Otherwise it lists nothing, can't be started, and
says "Thaw this song first." So a song that's frozen again has to be thawed again, and so does one
whose award was lost to damage. If another tab freezes the song again, or hides its clues, a round
of its chords ends as if "Lessons" had been pressed.

**The room works by keys alone.** The keys 1 to 5 pick notes, 1 to 3 pick whistles, C plays again,
and Escape leaves. Each question begins with the focus on "Check", which then moves to "Next", so
Enter does both. A click or a tap anywhere in a question puts the focus there too. On a button that
was reached with Tab, Enter and Space press that button.

### Saves

**There are two saves, which all tabs share.** The songs are in "icicle-choir", and the streaks are
in "icicle-choir-practice", so damage to one never costs the other. Streaks are saved at each Check,
and one tab's answer never erases another's.

**An older save opens with no message,** as a first visit does. Its help stays on record, its
Written clues switches all start off, and its streaks start at 0.

**A damaged save keeps what can be read.** The page says "Some of your saved progress couldn't be
read." That message outlasts a reload, until it's dismissed in any tab, and a player who's in the
room sees it on leaving. The old text is kept aside under the save's name with ".unread" added.

- Text that isn't a save at all, or isn't JSON, such as a save with a quote missing, gives a fresh
  start.
- A song whose work can't be read starts blank, and keeps its award and its record of help where
  those can be read. It keeps its switch on only if it has help on record.
- If a song's record of help can't be read, its work is kept and it can win its star, unless its
  switch is on.
- An unreadable award, or an entry for a song that doesn't exist, is left out. If the last song
  doesn't exist, song 1 opens.
- An unreadable streak becomes 0, and costs nothing else.
- A song that's listed twice keeps its first work and its best award, and a sound that's listed
  twice keeps its first streak.
- A name that a save doesn't have is skipped, with the message, since it may be a damaged one.

### Windows and themes

**In any window of at least 320 by 200, each icicle and bird is at least 32 pixels wide,** and every
control can be reached, by scrolling down if need be. Nothing is cut off at the side or needs
sideways scrolling, with touch or a mouse. In a window that's under 568 wide and under 432 high, the
notes and tools wait below the grid, and only a hint's words stay in sight as it scrolls. A practice
question and its verdict fit a 360 by 640 phone without scrolling.

**With a high-contrast theme,** light or dark, streaks, picks and marks are as plain as without one.

### Accepted limits

The owner has accepted these limits.

- A replay can win a star, since playing again is practice.
- A browser's crash may lose the last moves.
- Help is given even when it can't be saved.
- A reload opens the song that any tab chose last.
- Damage that turns one song's number into another's can move or replace its work, help or award.
  That's an exception to the rules about damage and stars.
- A part of a save that's missing altogether counts as empty, with no message.
- A change of song in another tab ends Undo, even after "Start over".
- Keys go by the character that's typed, so some layouts need Shift or lack a key.
- On a phone, the room may open scrolled past "This song's chords".
- The guard against a repeated click also drops the first click on Hint at the spot where a dialog
  was last clicked, when Escape closed that dialog.
- After a click that closes a dialog in the window's top left corner, and one more on the page, that
  guard drops Enter on Hint.

## What's proved, and what's only tested

### Proved

Here a *score* is the list of sounds that the page asks its synthesizer to play.

For any grid:

- **A puzzle has exactly one answer.** In it, every row uses just the notes of its chord, once each,
  every column follows its whistle, and the starting notes are in place. No other grid does all
  that.
- **A chord is true, and conceals its order.** Its score is a single beat of the notes in its own
  row of the answer, once each, and is the same however the row is arranged.
- **A whistle is true, and never leaks a pitch.** Its slides rise and fall as its own column does.
  Columns that rise and fall alike have the same score. Each slide starts and ends at least a
  semitone from every note of the scale, in any octave.
- **Asking for a row's chord or a column's whistle plays that row's or column's score.**
- **Each sound in a score becomes a sine wave** that starts and ends on that sound's pitches. The
  waves that are made for one chord all start together.
- **An ear button's score has just the notes that are on the board** in its row or column.
- **The board counts as thawed exactly when it's full and obeys the clues.**
- **A full grid's marked clues are exactly those that it breaks,** so a wrong one always has a mark.
  No clue is marked sooner.
- **The board keeps each starting note,** whatever is pressed or has been saved.
- **Tuning, penciling, guessing and clearing lose nothing else.** Each leaves every note, pencil
  note and guess in any other place as it was.
- **A hint gives the right note for the right icicle.** It picks one that isn't right yet, and its
  explanation ends with that icicle's note. That its words give the right row and column, and reach
  the player unchanged, is only tested.

For any saved progress:

- **A star takes no hints and no written clues.** A hint, or a frozen song's written clues, is put
  on record as help before it may be shown. No attempt with help on record wins a star, and the only
  action that clears the record is "Freeze it again".
- **A thaw with no help on record always wins the star.** Only a hint, or turning on Written clues
  in a frozen song, puts help on record, and only against that song.
- **A song's chords can't be practiced in an attempt that could still win the star.** They're
  offered exactly when the songbook shows the song as thawed, and either its grid is thawed now or
  its Written clues are on.
- **A song's Written clues switch changes no other song.** It costs nothing on a thawed grid, and is
  off after "Freeze it again".
- **A thawed grid is frozen again only after a yes** to a question. Its words are only tested.
- **No award is ever taken away or lowered,** and recording a move never changes a thawed grid.
- **Only a move or "Freeze it again" changes a song's work.** Help and changing song never do.
- **A move is never saved over work that its tab hasn't seen.** If another tab has changed that
  song's work, the move is dropped.
- **A song that has never thawed counts as begun just when it has a note, a pencil note or a
  guess.**
- **In a damaged save, each song keeps the first work and record of help that were read for it,**
  and its best award. So if damage gives one song another's number, it can replace that song's work
  and record of help.
- **A save that's found to be damaged stays marked as damaged** until the message is dismissed.

For any round of practice, and any streaks:

- **Until Check, a round looks the same whichever sound is asked.** All of a lesson's questions
  light the same picture for the same time, and no two sound alike. The code that draws the room
  can't get at the question's score.
- **An answer is right exactly when it has the notes or the whistle that were asked,** and its
  missed and extra notes are the true ones. That a question sounds like its name, so that "higher"
  really rises and "do" is a song's do, is only tested.
- **Each note or whistle gets the true mark:** right, wrong, missed or none.
- **Check gives a verdict just when the picks are as many as the sound needs, and once a question.**
  After that, no press changes the answer.
- **Recording a verdict changes the asked sound's streak and no other:** up by one to at most 3, or
  back to 0. The page records only verdicts that Check gave. That it saves each once is only tested.
- **A song's list has the chord of each of its rows, and no other sound,** once each and in their
  lesson's order. That's for any puzzle of 2 to 4 columns. That the room is given the open song's is
  only tested.
- **Every sound of a round's lesson or song can come up, and no other can.** Its weight is 8, 6, 4
  or 1, by its one streak. That each question is a fair draw by the latest weights is only tested.
- **A round lists just the sounds that were missed,** once each.
- **"Forget my practice" runs only after a yes.** Forgetting leaves every streak at 0.
- **In a damaged save, each sound keeps the first streak that was read for it,** or else has 0. The
  save stays marked as damaged until the message is dismissed.

### Where the proofs stop

- **At the screen.** No claim says what a view draws, or which number a button passes. So it's only
  tested that a bell asks for its own row of the open song, that no clue or practice answer is shown
  too soon, that each mark has its own shape, and that a hint goes once it may no longer be true. So
  are the fit in a window, high-contrast themes, the focus, and what a second click lands on.
- **At the speaker.** It's only tested that a performed score reaches the synthesizer, that cents
  become the right frequencies, that each sound is loud enough to hear, that beats start on time,
  and that nothing else is heard.
- **Between a button and its rule.** The rules for stars and streaks are proved, and cover any
  method that's added to `Progress` or `Streaks` later. It's only tested that each button, such as
  "Forget my practice", applies its rule, to the right song and work, and saves the result. So are
  Undo, Redo and "Start over".
- **At reading a save.** Noticing damage, picking out the parts that can be read, showing the
  message and keeping the old text aside are only tested.
- **At the practice room's door.** The compiler keeps the room's modules, and those that it shares,
  from using a song's (package.stet), and the page hands the room just the song's title and any
  chords that may be practiced. But the page decides which of the two gets a key, and both use the
  browser's storage, so it's only tested that practice leaves a song's save, Undo and hint as they
  were (separation.tests).
- **At the browser's storage.** Work, stars, streaks and the record of help can all be lost if a
  save fails or is damaged, if the browser crashes, or if two tabs save within a few milliseconds.
  Only the latest damaged text is kept aside, and only if there's room. Anyone can edit their own
  storage.
- **At searching.** That composing a song or looking for a hint always finishes is only tested. So
  are the reasons in a hint's explanation.
- The claims about what the page calls rest on Stet's experimental model of a page.

### Only tested

- All 36 songs are the ones that were first published, with the same titles, answers and starting
  notes (sheets.tests), and a save in the first release's format still loads.
- Each song needs every one of its starting notes, and can be finished by following the hints, with
  no guessing. A separate solver that tries everything agrees.
- On the page, every bell, bird and written clue of every song matches its sheet (songs.tests).
- In two tabs, a song wins its star just when no help was on a screen (stars.tests).
- In every song, each reason in a hint agrees with a plain model of what a player can know, along
  nine orders of tuning (reasons.tests). A hint goes at each kind of change to the notes.
- "Start over" clears each kind of mark, and Undo brings them back.
- Junk in one song's work, an award or the last song costs nothing else (saved_progress.tests), and
  the page says so and keeps the old text (damage.tests).
- The question before freezing is tested for its focus, Escape, the keys, a double click and a
  second tab (freezing.tests).
- Each tune lasts under 15 seconds, and sings the rows and then the columns, each note in its place.
- Every note, and every bell and bird of every song, makes one of the practice sounds
  (lessons.tests).
- Until Check, the words, labels, colors and lights are the same for all of a lesson's sounds, and
  for all of song 1's chords (drawing.tests).
- Every song's list of chords matches its sheet (topic.tests). The entry has the right words,
  count, focus and rounds, and freezing the song in any tab takes them away (song_chords.tests).
- Each mark has its own shape, and its own name for a screen reader (badge.tests).
- A round has the right wording, score and counts of known sounds (question.tests), and can be
  played by keys (room_keys.tests). Streaks in two tabs agree with a plain count (saving.tests).
- Junk in a streak costs nothing else (saved_streaks.tests), and damage to a song costs no streak
  (damage.tests).
- A second click after closing a dialog asks for no help (closing.tests), and Enter does Check and
  Next wherever a question was last clicked or tapped (enter.tests).
- **The page fits its window.** test/windows.py measures 13 screens in 19 windows each, from 320 by
  200 up, with a mouse and with touch: the icicles' and birds' widths, that each control and each
  line of a long hint can be scrolled into the clear, that nothing is cut off at the side, and that
  no Close can be over Written clues or Hint. windows.tests plays in the smallest ones, and checks
  where each layout begins, that a question fits a phone, and that each press of Hint shows its
  icicle.
- **High-contrast themes work.** test/themes.py compares pictures, light and dark: the room hides
  the song, streaks have their dots, and picks and marks stand out. Touch and themes are emulated,
  with one font at its usual size.
- Page tests also cover the wording of hints, saving, Undo, the keys and the example of song 1
  above.
- **The right sounds are really heard.** test/listen.py records the built page through Chromium's
  Web Audio. It checks that the five notes and a song's chords are within 5 cents, that a chord's
  notes come together, that slides go the right way, that a clue cuts off the last, and that the
  longest tune and a flurry of notes don't clip. It also checks that a practice note, chord and
  whistle match a song's, that visits get different questions, and that opening or leaving the room
  brings silence. It's the only check on the sound that synth.stet makes, and `stet test` leaves it
  out unless it's given `--scripts`.

### Checked as it runs

- A clue's row or column has to be in the grid, and a tune has to have 2 to 4 columns.
- Each question has to be from its round's own lesson or song, and the next has to follow a verdict.

Nothing checks that it sounds pleasant, and nobody has listened to it yet.

## The code

The page is in site/src. A song and the practice room each have a folder, and package.stet keeps
either from using the other. Only the files at the top join them.

| Folder | What it has | Modules |
|-|-|-|
| site/src | The page, the songbook's list, "How to play" and the scenery | app, contents, help, scenery |
| song/ | A song's rules | board, hints, progress, saved_progress, rehearsal, tune |
| | Its state | game, keyboard, repeats (the guard against a repeated click) |
| | Its views | grid, callers, tags, controls, coach |
| room/ | The rules of practice | lessons, topic, round, streaks, saved_streaks |
| | Its state | practice, room_keys, hat (a port, at which tests choose the questions) |
| | Its views | room, question, teacher, badge |
| shared/ | The notes and the puzzles, with no player's work | scale, clues, deduce, puzzle, songbook |
| | The sound | score, waves, playback, synth, speaker (a port, which tests listen at) |
| | The care of a damaged save | salvage |
| | The views that both use | icicle, pictures, bars, title_bar |
| testing/ | The steps that tests share | player, pupil, saves |
| | Answers that don't come from the page's code | sheets, solver |

A view's styles are in the .css file beside it. The colors are in site/style.css, and
site/layouts.css lists the window's layouts and has the rules for each.

A module's tests are in the .tests file beside it, and those that span modules are named for what
they test, as song/stars.tests and windows.tests are. The scripts that listen to the built page and
look at it are in test. The spec functions, the sheets, the solver and the tests' plain models
repeat the page's logic on purpose, so keep each apart from the code that it checks.

The page uses Stet's look, icons, dialog, tooltips, shortcuts and undo. It leaves out data_table and
list_keys, since the grid is a game board with two directions and not a list of records, and a
lesson's sounds are a few buttons. It leaves out tabs, since the whole songbook fits in one dialog,
and all five lessons show their sounds at once. It leaves out toasts, since messages belong beside
the notes and have to stay while they're being followed. The one about a damaged save isn't a toast
either, since that would sit over the notes on a phone until it's dismissed.
