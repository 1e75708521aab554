"""The page's screens, and the presses that lead to each."""
import pathlib

from .tab import Tab, saving

INSPECTOR = (pathlib.Path(__file__).parent / "inspector.js").read_text()

THAW_FIRST_SONG = [
    "icicle-0-0", "mi", "icicle-0-1", "la", "icicle-1-0", "mi", "icicle-1-1", "re", "icicle-2-0",
    "sol",
]
CHORD_QUESTION = ["Practice", "lesson-three_notes"]
CHORD_ANSWER = ["do", "mi", "sol", "Check"]

# Each is a song, and what to press in it. There's no song 0, so that save counts as damaged.
SCREENS = {
    "the smallest song": (1, []),
    "the largest song, written out": (36, ["Written clues"]),
    "one of the longest hints": (30, ["Hint", "Hint"]),
    "a thawed song": (1, THAW_FIRST_SONG),
    "the question before freezing": (1, THAW_FIRST_SONG + ["Freeze it again"]),
    "the message about damage": (0, []),
    "the songbook": (1, ["Songbook"]),
    "the help": (1, ["How to play", "Keys", "Keys in the practice room"]),
    "the lessons": (1, THAW_FIRST_SONG + ["Practice"]),
    "the question before forgetting": (1, ["Practice", "Forget my practice"]),
    "a whistle's question": (1, ["Practice", "lesson-whistles", "higher"]),
    "a chord's verdict": (1, CHORD_QUESTION + CHORD_ANSWER),
    "a round's score": (1, CHORD_QUESTION + (CHORD_ANSWER + ["Next"]) * 10),
}


def open_screen(browser, song, presses, streaks=()):
    tab = Tab(browser, song, [INSPECTOR, saving("icicle-choir-practice", {"streaks": streaks})])
    tab.set_theme(None)
    tab.run("press", "icicle-0-0", *presses)
    return tab
