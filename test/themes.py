#!/usr/bin/env python3
"""Takes pictures of the built page with a high-contrast theme, which page tests can't turn on."""
import os
import sys
import unittest

sys.dont_write_bytecode = True

from studio.browser import open_browser
from studio.screens import CHORD_ANSWER, CHORD_QUESTION, SCREENS, open_screen

THEMES = ["light", "dark"]

# This is the contrast that WCAG asks of anything that shows a state.
PLAIN = 3

# Each is the presses that lead to an element, the element, and those that then change its state.
STATES = {
    "a picked note": (CHORD_QUESTION, ".room [data-note=re]", ["re"]),
    "a picked whistle": (["Practice", "lesson-whistles"], ".whistles button", ["higher"]),
    "a checked note": (CHORD_QUESTION + ["do", "mi", "sol"], ".room [data-note=do]", ["Check"]),
    "the chosen icicle": ([], "#icicle-1-1", ["icicle-1-1"]),
    "the chosen slate": ([], "#slate-1", ["slate-1"]),
    "the chosen mode": (["Listen"], ".modes button", ["Tune"]),
    "the open song": (["Songbook"], "#song-3", ["song-3", "Songbook"]),
}


def open_tab(presses):
    tab = open_screen(browser, 1, presses, streaks=[["do", 3], ["re", 1]])
    tab.resize(1280, 720)
    return tab


def picture(tab, selector, margin=0):
    return tab.call("Page.captureScreenshot", clip=tab.run("frameOf", selector, margin))["data"]


def themed_pictures(tab, selector, margin=0):
    pictures = {}
    for theme in [None, *THEMES]:
        tab.set_theme(theme)
        pictures[theme] = picture(tab, selector, margin)
    return pictures


def is_filled(tab, dot):
    """A dot's middle is compared with that of one that's surely empty."""
    one, empty = (picture(tab, it, margin=-2) for it in [dot, "#sound-la i"])
    return tab.run("pixelsApart", one, empty, PLAIN) >= 12


def song_showing_through(tab):
    """How many pixels change when the song is taken away."""
    # Chromium may paint the first two pictures a little differently, so those are taken again.
    for _ in range(2):
        before = picture(tab, ".room")
        tab.run("hideSong", True)
        after = picture(tab, ".room")
        tab.run("hideSong", False)
    return tab.run("pixelsApart", before, after, 1)


class Themes(unittest.TestCase):
    def test_each_streak_has_its_filled_dots(self):
        with open_tab(["Practice"]) as tab:
            for theme in THEMES:
                tab.set_theme(theme)
                filled = [
                    [is_filled(tab, f"#sound-{name} i:nth-child({n})") for n in [1, 2, 3]]
                    for name in ["do", "re", "mi"]
                ]
                self.assertEqual(filled, [[1, 1, 1], [1, 0, 0], [0, 0, 0]], theme)
                self.assertEqual(tab.run("texts", "#lesson-notes small"), ["1 of 5 known"])

    def test_the_room_hides_the_song(self):
        for name in ["the lessons", "a whistle's question", "a chord's verdict", "a round's score"]:
            with open_tab(SCREENS[name][1]) as tab:
                for theme in [None, *THEMES]:
                    tab.set_theme(theme)
                    self.assertEqual(song_showing_through(tab), 0, f"{name}, {theme}")

    def test_the_marks_can_be_told_apart(self):
        with open_tab(CHORD_QUESTION + CHORD_ANSWER) as tab:
            while tab.run("texts", "#verdict p")[0] != "The chord was do, re and la.":
                tab.run("press", "Lessons", "lesson-three_notes", *CHORD_ANSWER)
            tick, ring, cross, second_cross, second_ring = (
                themed_pictures(tab, f".room [data-note={name}] .mark", margin=-4)
                for name in ["do", "re", "mi", "sol", "la"]
            )
            for pair in [(tick, ring), (tick, cross), (ring, cross), (second_ring, second_cross)]:
                self.expect_plain(tab, *pair)

    def test_each_state_is_as_plain_as_without_a_theme(self):
        for name, (presses, selector, change) in STATES.items():
            with self.subTest(name), open_tab(presses) as tab:
                before = themed_pictures(tab, selector, margin=8)
                tab.run("press", *change)
                self.expect_plain(tab, before, themed_pictures(tab, selector, margin=8))

    def expect_plain(self, tab, one, other):
        """With a theme, these are at least half as far apart as without."""
        apart = {theme: tab.run("pixelsApart", one[theme], other[theme], PLAIN) for theme in one}
        self.assertGreater(apart[None], 10)
        self.assertGreaterEqual(min(apart.values()), apart[None] / 2, apart)


with open_browser(os.environ["SITE"]) as browser:
    unittest.main()
