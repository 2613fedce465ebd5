"""Reads the beats out of what stopwatch.js has noted."""
import chromium

STOPWATCH = chromium.script("stopwatch.js")

# It has 128 layers, and a chord of eight notes on every beat.
THICK = "e8_s-8_e12_s-4_e14_s-2_e15_p15.0.0"

# The notes of a rolled chord are closer than this many seconds.
ROLL = 0.016


def beats(tab):
    """Each chord that has sounded, as its time and its strings."""
    chords, latest = [], -1
    for time, string in sorted(tab.evaluate("heard()")):
        if time - latest > ROLL:
            chords.append((time, []))
        chords[-1][1].append(string)
        latest = time
    return chords


def choose(tab, place):
    tab.evaluate(f"document.querySelectorAll('[role=tab]')[{place}].click()")


def gaps(chords):
    return [later[0] - earlier[0] for earlier, later in zip(chords, chords[1:])]


def check_steady(chords, tempo):
    errors = [abs(gap - 60 / tempo) for gap in gaps(chords)]
    off = sum(error > 0.02 for error in errors)
    assert not off, f"at {tempo}, {off} of {len(errors)} gaps are off, the worst by {max(errors):.3f} s"
    return max(errors)
