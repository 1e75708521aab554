#!/usr/bin/env python3
"""Records the built page through the browser's own Web Audio, and checks what's really heard."""
import os
import sys
import unittest

sys.dont_write_bytecode = True

from studio.browser import open_browser
from studio.hearing import SILENCE, loudness, onset, phrases, tones
from studio.recording import Studio

SCALE = {"do": 0, "re": 200, "mi": 400, "sol": 700, "la": 900}

# Few people can hear that a note is this many cents out of tune.
TOLERANCE = 5

# Song 36, as in site/src/testing/sheets.tests.
THE_LONG_THAW = [
    "la re sol mi", "do re la sol", "sol mi re do", "sol la do mi", "re mi la sol", "la mi do sol",
]


def bar(name):
    return f".note[data-note={name}]"


def labeled(words):
    return f'[aria-label="{words}"]'


def bell(row):
    return labeled(f"Ring the chord of row {row + 1}")


def bird(column):
    return labeled(f"Whistle the steps of column {column + 1}")


def tuning(rows):
    """The presses that tune a grid, all at the very start of the tape."""
    presses = [bar("do")]
    for row, names in enumerate(rows):
        for column, name in enumerate(names.split()):
            presses += [f"#icicle-{row}-{column}", bar(name)]
    return [(0, press) for press in presses]


def name_of(pitch):
    """The note that a pitch is in tune with, or else the pitch itself."""
    names = [name for name, cents in SCALE.items() if abs(pitch - cents) < TOLERANCE]
    return names[0] if names else f"{pitch:.0f} cents"


def name_in_any_octave(pitch):
    return name_of((pitch + 50) % 1200 - 50)


def direction(phrase):
    rise = phrase[-1] - phrase[0]
    return "same" if abs(rise) < TOLERANCE else "higher" if rise > 0 else "lower"


class Listening(unittest.TestCase):
    def expect_chord(self, samples, time, names):
        """The notes are the loudest tones, and all that's heard besides is their octaves."""
        heard = [pitch for pitch, _ in tones(samples, time)]
        self.assertCountEqual([name_of(pitch) for pitch in heard[: len(names)]], names)
        self.assertEqual({name_in_any_octave(pitch) for pitch in heard}, set(names))

    def test_each_bar_is_in_tune(self):
        for name in SCALE:
            self.expect_chord(studio.record([(0, bar(name))], 0.5), 0.15, [name])

    def test_a_bell_chimes_its_notes_together_and_equally_loud(self):
        for row, words in enumerate(THE_LONG_THAW):
            names = words.split()
            samples = studio.record([(0, bell(row))], 1.3, song=36)
            for time in [0.15, 1.0]:
                self.expect_chord(samples, time, names)

            # A note that came late would be weaker than the rest in the first instant.
            first = tones(samples, onset(samples), size=4096)[: len(names)]
            self.assertGreater(first[-1][1], 0.98 * first[0][1])

    def test_a_chord_sounds_the_same_in_any_order(self):
        one, other = (studio.record([(0, bell(row))], 1.0, song=36) for row in [0, 4])
        self.assertLess(max(abs(a - b) for a, b in zip(one, other)), SILENCE / 100)

    def test_a_bird_slides_the_way_that_its_column_goes(self):
        for song, column, steps in [
            (1, 0, "same higher"),
            (36, 0, "lower higher same lower higher"),
            (36, 3, "higher lower higher higher same"),
        ]:
            heard = phrases(studio.record([(0, bird(column))], 4.5, song=song))
            self.assertEqual([direction(phrase) for phrase in heard], steps.split())

    def test_a_whistle_gives_away_no_pitch_and_no_distance(self):
        ends = {"higher": 2200, "lower": 1300, "same": 1750}
        heard = phrases(studio.record([(0, bird(1))], 4.5, song=36))
        self.assertEqual({direction(phrase) for phrase in heard}, set(ends))
        for phrase in heard:
            self.assertAlmostEqual(phrase[0], 1750, delta=TOLERANCE)
            self.assertAlmostEqual(phrase[-1], ends[direction(phrase)], delta=TOLERANCE)

    def test_an_ear_plays_a_column_from_the_top_down(self):
        presses = tuning(["sol", "do", "mi"]) + [(1.0, labeled("Hear your column 1"))]
        samples = studio.record(presses, 3.0)
        heard = [name_of(tones(samples, time)[0][0]) for time in [1.2, 1.8, 2.4]]
        self.assertEqual(heard, ["sol", "do", "mi"])

    def test_a_clue_cuts_off_the_one_before(self):
        samples = studio.record([(0, bird(0)), (0.2, bell(1))], 1.5)
        for time in [0.4, 1.0]:
            self.expect_chord(samples, time, ["re", "mi"])

    def test_a_note_rings_over_a_chord(self):
        samples = studio.record([(0, bell(1)), (0.2, bar("la"))], 0.6)
        self.expect_chord(samples, 0.35, ["re", "mi", "la"])

    def test_a_practice_sound_is_the_same_as_a_songs(self):
        for name, in_song in [("sol", bar("sol")), ("do_mi_sol", bell(2)), ("same", bird(0))]:
            song = 1 if name == "same" else 10
            one = studio.record([(0, in_song)], 0.8, song=song)
            other = studio.record([(0, labeled("Practice")), (0, f"#sound-{name}")], 0.8)
            self.assertGreater(loudness(other, 0.0, 0.8), SILENCE)
            self.assertLess(max(abs(a - b) for a, b in zip(one, other)), SILENCE / 100)

    def test_each_visit_asks_its_own_questions(self):
        """Twelve visits ask the same one of ten chords once in a hundred billion runs."""
        asked = set()
        for _ in range(12):
            samples = studio.record([(0, labeled("Practice")), (0, "#lesson-three_notes")], 0.5)
            names = sorted(name_of(pitch) for pitch, _ in tones(samples, 0.15)[:3])
            self.expect_chord(samples, 0.15, names)
            self.assertEqual(len(set(names) & set(SCALE)), 3)
            asked.add(tuple(names))
            if len(asked) > 1:
                return
        self.fail(f"every visit asked {asked}")

    def test_opening_or_leaving_the_practice_room_stops_the_sound(self):
        practice = labeled("Practice")
        for presses in [
            [(0, bell(0)), (0, bar("la")), (0.2, practice)],
            [(0, practice), (0, "#lesson-four_notes"), (0.2, labeled("Close"))],
        ]:
            samples = studio.record(presses, 1.0)
            self.assertGreater(loudness(samples, 0.0, 0.2), SILENCE)
            self.assertLess(loudness(samples, 0.5, 1.0), SILENCE)

    def test_the_longest_tune_is_heard_to_its_end_without_clipping(self):
        samples = studio.record(tuning(THE_LONG_THAW), 17.0, song=36)
        for second in range(13):
            self.assertTrue(0.05 < loudness(samples, second, second + 1) < 1.0, second)
        last = [name_in_any_octave(pitch) for pitch, _ in tones(samples, 12.5)[:5]]
        self.assertEqual(set(last), {"do", "mi", "sol"})
        self.assertLess(loudness(samples, 16.5, 17.0), SILENCE)

    def test_hammering_the_bars_does_not_clip(self):
        presses = [(0, bell(0))] + [(i * 0.08, bar(name)) for i, name in enumerate([*SCALE] * 4)]
        self.assertLess(loudness(studio.record(presses, 2.0), 0.0, 2.0), 1.0)


with open_browser(os.environ["SITE"]) as browser:
    studio = Studio(browser)
    unittest.main()
