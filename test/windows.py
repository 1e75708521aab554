#!/usr/bin/env python3
"""Measures each screen of the built page in many windows, with a mouse and with touch.

The page tests' Chromium has no scroll bars, and those take room that a small window may need.
For a longer search, set RANDOM_WINDOWS to a few hundred.
"""
import itertools
import os
import random
import sys
import unittest

sys.dont_write_bytecode = True

from studio.browser import open_browser
from studio.screens import SCREENS, open_screen

RANDOM_WINDOWS = int(os.environ.get("RANDOM_WINDOWS", 6))


def windows(seed):
    """The smallest, those at each change of layout, and others at random up to 2560 by 1400."""
    yield from itertools.product([320, 567, 568, 961], [200, 330, 432])
    yield 713, 1336  # The cells here are large, and the column of chords beside them isn't.
    chance = random.Random(seed)
    for _ in range(RANDOM_WINDOWS):
        yield int(320 * 8 ** chance.random()), int(200 * 7 ** chance.random())


def faults(tab):
    yield from (f"{name} is too narrow" for name in tab.run("narrowerThan", 32, ".icicle, .bird"))
    yield from (f"{name} is out of reach" for name in tab.run("outOfReach"))
    yield from (f"{name} is cut off at the side" for name in tab.run("cutOff"))


def help_under_close(tab):
    for opener in ["Practice", "Songbook", "How to play"]:
        for name in tab.run("underClose", opener, ["Written clues", "Hint"]):
            yield f"the Close of {opener} can be over {name}"


class Windows(unittest.TestCase):
    def test_every_screen_can_be_used_in_every_window(self):
        for name, (song, presses) in SCREENS.items():
            with self.subTest(name), open_screen(browser, song, presses) as tab:
                self.expect_none(faults, tab, list(windows(name)))

                # A high-contrast theme gives each button a border, which makes it wider.
                tab.set_theme("light")
                self.expect_none(faults, tab, [(320, 200)])

    def test_no_close_is_ever_over_a_control_that_costs_a_star(self):
        # In these, a dialog that's centered has its Close under the right end of the top bar.
        laptops = [(1240, 928), (1366, 768), (1566, 328)]
        with open_screen(browser, 36, []) as tab:
            self.expect_none(help_under_close, tab, [*windows("Close"), *laptops])

    def expect_none(self, find_faults, tab, sizes):
        found = []
        for pointer in ["a mouse", "touch"]:
            for width, height in sizes:
                tab.resize(width, height, has_touch=pointer == "touch")
                if fault := next(find_faults(tab), None):
                    found.append(f"At {width} by {height} with {pointer}, {fault}.")
        if found:
            self.fail("\n".join([f"{len(found)} of {2 * len(sizes)} windows fail.", *found[:5]]))


with open_browser(os.environ["SITE"]) as browser:
    unittest.main()
