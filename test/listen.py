#!/usr/bin/env -S python3 -B
"""Plays the built page in Chromium, and measures the sound that reaches Web Audio's output."""
import cmath
import math

import chromium

RATE = 16_000
SECONDS = 12
SILENCE = 0.001

# The major tuning's strings, in hertz.
STRINGS = {
    "G3": 196.0, "A3": 220.0, "B3": 246.9, "C4": 261.6, "D4": 293.7, "E4": 329.6, "F#4": 370.0,
    "G4": 392.0, "A4": 440.0, "B4": 493.9, "C5": 523.3, "D5": 587.3, "E5": 659.3, "F#5": 740.0,
    "G5": 784.0, "A5": 880.0,
}


def press_play(tab):
    tab.evaluate("document.querySelector('button.primary').click()")


def punch(tab):
    for key in ["ArrowUp", "Enter"]:
        tab.press_on_plate(key)


def record(address, start):
    """Returns the sound, and the number of different waves that were started."""
    with chromium.open_tab() as tab:
        tab.visit(address, chromium.ear(RATE, SECONDS))
        start(tab)
        tab.wait(SECONDS)
        tab.evaluate("recorder.finish()")
        while not (ears := tab.evaluate("recorder.ears")):
            tab.wait(0.01)
        voices = tab.evaluate("recorder.voices.size")
    for loudest in map(peak, ears):
        assert loudest > 0.1, f"{address} can't be heard: its peak is {loudest}"
        assert loudest < 1.0, f"{address} clips: its peak is {loudest}"
    return [(left + right) / 2 for left, right in zip(*ears)], voices


def peak(samples):
    return max(map(abs, samples))


def excerpt(sound, start, seconds):
    return sound[int(start * RATE):int((start + seconds) * RATE)]


def onset(samples):
    return next(i for i, sample in enumerate(samples) if abs(sample) > SILENCE) / RATE


def strength(samples, hertz):
    """The amplitude at one frequency. The ends are tapered, so that the next string doesn't leak in."""
    total = sum(
        sample * math.sin(math.pi * i / len(samples)) ** 2 * cmath.exp(1j * math.tau * hertz * i / RATE)
        for i, sample in enumerate(samples)
    )
    return 4 * abs(total) / len(samples)


def plucked(sound, time):
    """The strings that get much louder at this time. An overtone rises too little to count."""
    before, after = excerpt(sound, time - 0.15, 0.15), excerpt(sound, time, 0.15)
    rises = {name: strength(after, hertz) - strength(before, hertz) for name, hertz in STRINGS.items()}
    return [name for name, rise in rises.items() if rise > max(0.04, max(rises.values()) / 2)]


def each_hole_sounds_on_its_beat_and_string():
    expected = {0: ["G3"], 2: ["B3", "D4", "F#4", "A4", "C5"], 3: ["A5"], 15: ["C4"]}
    punches = [f"p{x}.{[*STRINGS].index(name)}.0" for x, names in expected.items() for name in names]
    sound, _ = record("/#major_100_" + "_".join(punches), press_play)
    beat_length, start = 0.6, onset(sound)
    for beat in range(18):
        heard = plucked(sound, start + beat * beat_length)
        assert heard == expected.get(beat % 16, []), f"beat {beat} has {heard}"

    # The last beat follows a silence, so its start can be timed closely.
    lateness = onset(excerpt(sound, start + 14 * beat_length, 1)) - beat_length
    assert abs(lateness) < 0.01, f"the last beat is {lateness} seconds late"


def the_first_punch_knocks_and_starts_the_harp():
    # The punch starts at (7, 7), which is a G4 on the eighth beat.
    sound, _ = record("/", punch)
    assert peak(excerpt(sound, 0, 0.1)) > 0.02, "the punch has no knock"
    assert plucked(sound, 0.3 + 7 * 0.25) == ["G4"], "the punched note isn't played"


def a_full_napkin_plays_every_string_without_clipping():
    _, voices = record("/#major_420_e8_e12_e14_e15_n8_n12_n14_p15.14.0_p15.15.1", press_play)

    # In so thick a chord, overtones cancel the upper strings too much for `plucked` to find them.
    assert voices == len(STRINGS), f"a full chord has {voices} strings"


chromium.give_up_after(300)
each_hole_sounds_on_its_beat_and_string()
the_first_punch_knocks_and_starts_the_harp()
a_full_napkin_plays_every_string_without_clipping()
