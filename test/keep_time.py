#!/usr/bin/env python3
"""Times the built page's beats while it's held up. Its clocks are simulated, so any machine agrees."""
import contextlib
import os
import pathlib
import signal
import sys

sys.dont_write_bytecode = True
import chromium
import rhythm


@contextlib.contextmanager
def playing(tempo, moves):
    ear = pathlib.Path(__file__).with_name("ear.js").read_text()
    with chromium.open_tab(os.environ["SITE"]) as tab:
        tab.visit(f"/#major_{tempo}_{moves}", f"const RATE = 8000, SECONDS = 1\n{ear}\n{rhythm.STOPWATCH}")

        # Painting takes no simulated time, but plenty of the real kind.
        tab.evaluate("document.body.style.display = 'none'")
        rhythm.press(tab, "Play")
        tab.wait(1)
        yield tab


def a_busy_page_makes_no_beat_late(tempo):
    with playing(tempo, rhythm.THICK) as tab:
        for _ in range(20):
            tab.evaluate("freeze(0.275)")
            tab.wait(0.3)
        chords = rhythm.beats(tab)
    rhythm.check_steady(chords, tempo)
    assert len(chords) > 6.5 * tempo / 60, f"only {len(chords)} beats sounded"
    assert all(len(strings) == 8 for _, strings in chords), "a chord hasn't got its eight notes"


signal.signal(signal.SIGALRM, lambda *_: sys.exit("Chromium took too long"))
signal.alarm(600)
a_busy_page_makes_no_beat_late(420)
a_busy_page_makes_no_beat_late(240)
