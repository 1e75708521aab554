# The Icicle Choir

A puzzle for beginning musicians, played by ear. Tune a grid of silent icicles from five notes (do,
re, mi, sol and la), and it thaws into a tune. The page synthesizes all of its own sound.

It's written in Stet, whose web pages are experimental. It has only been tried in Chromium.

    stet run --watch    # serves it at http://127.0.0.1:8080
    stet test           # checks the code and runs its tests, some of them in Chromium
    stet prove          # proves its claims
    stet release        # writes the site to site/dist

## How to play

- **Ring a bell** to hear a row's notes as one chord.
- **Ask a bird** to whistle a column from the top down: higher, lower or the same.
- **Choose an icicle and press a note.** One in a scarf is a starting note, and is already in tune.
- **Listen** sounds a note without placing it, and an ear plays your own row or column.
- **Pencil** keeps candidates. The dashed tags keep what you think each chord and step is.
- **Written clues** spells every clue out. **Hint** says where to look, and then why.

The songbook has 36 songs, from 3 rows of 2 to 6 rows of 4. Your work on each is saved in the
browser. "How to play" lists the keys.

## The rules that it keeps

Proved, for any grid:

- **A puzzle has exactly one answer.** In it, every row uses just the notes of its chord, once each,
  every column follows its whistle, and the starting notes are in place. No other grid does all that.
- **A chord conceals its order.** Its score is a single beat of the row's notes, and is the same
  however the row is arranged.
- **A whistle never leaks a pitch.** Columns that rise and fall alike have the same score. Each
  slide goes the way that its step does, and starts and ends at least a semitone from every note of
  the scale, in any octave.
- **The board counts as thawed exactly when it's full and obeys the clues.**
- **The board keeps each starting note,** whatever is pressed or has been saved. Tuning one
  icicle changes no other, and penciling a note changes none.
- **Recording a move never takes away a song's award, or lowers it.**

Only tested:

- Each of the 36 songs can be composed, needs every one of its starting notes, and can be finished
  by following the hints, with no guessing. A separate solver that tries everything agrees.
- A full grid that's wrong always has a clue marked.
- Each tune lasts under 15 seconds, and has every icicle sing its own note.
- The page draws the board, and sends each button's score to the speaker. Page tests also cover the
  wording of hints, saving, two tabs, Undo, the keys, the stars and the fit on phones.

The synthesizer is only tested for its tuning formula and for not breaking the page. Its output was
rendered and measured once by hand, for pitch and clipping, but nobody has listened to it yet.

## Choices that the brief left open

- The scale is C major pentatonic, named in solfège so that the order from low to high is plain.
- A whistle is a separate slide for each step, always from the same pitch and of the same size. A
  running melody would suggest distances that the clue doesn't mean.
- A row has at most four icicles, since a chord of five would always be the whole scale.
- Clues that don't match are marked only when the grid is full. A note that's twice in a row is
  marked at once.
- A song earns a star if it's thawed with no hints and no written clues. "Start over" doesn't forget
  help that was taken, but "Freeze it again" does. A thawed grid can't be changed until then.
- Undo goes back no further than the last reload, change of song or change from another tab.

## The code

Everything is in site/src.

| Part | Files |
|-|-|
| The rules | scale, clues, deduce, puzzle, songbook, board, hints, progress |
| The music, as plain data | score, rehearsal, tune |
| The sound | speaker (a port, which tests listen at), synth, playback |
| The state | game, keyboard |
| The views | app, grid, icicle, callers, tags, controls, coach, contents, help, scenery |

It uses Stet's look, icons, dialog, tooltips, shortcuts and undo. It leaves out data_table and
list_keys, since the grid is a game board with two directions and not a list of records; tabs, since
the whole songbook fits in one dialog; and toasts, since messages belong beside the notes and have
to stay while they're being followed.
