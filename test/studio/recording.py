"""Presses the built page's buttons, and records what it plays."""
import array
import base64
import pathlib

from .tab import Tab

RATE = 48000
RECORDER = (pathlib.Path(__file__).parent / "recorder.js").read_text()


class Studio:
    def __init__(self, browser):
        self.browser = browser

    def record(self, presses, seconds, song=1):
        """Begins the song afresh, makes each (time, selector) press, and returns the samples."""
        with Tab(self.browser, song, [RECORDER]) as tab:
            return array.array("f", base64.b64decode(tab.run("record", presses, seconds, RATE)))
