#!/usr/bin/env -S python3 -B
"""Times thick napkins on the real clock, under a moving pointer. A very slow machine can fail it."""
import math
import pathlib
import sys
import time

sys.path.insert(0, str(pathlib.Path(__file__).resolve().parent.parent / "test"))
import chromium
import rhythm

SECONDS = 15


def play(site, tempo, moves, buttons):
    """A number among the buttons is the place of a course to choose."""
    with chromium.open_tab(site) as tab:
        tab.resize(1280, 800)
        tab.load(f"/#major_{tempo}_{moves}", rhythm.STOPWATCH)
        time.sleep(1)
        plate = tab.evaluate("document.querySelector('#folded').getBoundingClientRect().toJSON()")
        x, y = plate["x"] + plate["width"] / 2, plate["y"] + plate["height"] / 2
        for button in buttons:
            rhythm.choose(tab, button) if isinstance(button, int) else tab.press(button)
            end = time.monotonic() + SECONDS / len(buttons)
            while (now := time.monotonic()) < end:
                tab.call("Input.dispatchMouseEvent", type="mouseMoved",
                         x=x + 15 * math.sin(11 * now), y=y + 45 * math.cos(19 * now))
                time.sleep(0.016)
        chords = rhythm.beats(tab)
    worst = rhythm.check_steady(chords, tempo)
    assert len(chords) > (SECONDS - 1) * tempo / 60, f"only {len(chords)} beats sounded"
    print(f"{len(chords)} beats at {tempo}, all within {worst * 1000:.1f} ms")


(site,) = sys.argv[1:]
play(site, 420, rhythm.THICK, ["Play"])
play(site, 240, rhythm.THICK, ["Play"])
play(site, 420, rhythm.THICK + "_p15.1.1", ["Play", "Open it", "Undo unfold", "Unfold once"])
play(site, 420, rhythm.THICK, ["Play"] + 7 * ["Copy course"] + 4 * list(range(8)))
