#!/usr/bin/env -S python3 -B
"""Times the built page's beats while it's held up. Its clocks are simulated, so any machine agrees."""
import contextlib
import random

import chromium
import rhythm

# Each beat has a string of its own, so a beat that's skipped or repeated shows.
SCALE = "_".join(f"p{i}.{i}.0" for i in range(16))


@contextlib.contextmanager
def playing(tempo, moves, script=""):
    with chromium.open_tab() as tab:
        tab.visit(f"/#major_{tempo}_{moves}", chromium.ear(8000, 1), rhythm.STOPWATCH, script)

        # Painting takes no simulated time, but plenty of the real kind.
        tab.evaluate("document.body.style.display = 'none'")
        tab.press("Play")
        tab.wait(1)
        yield tab


def a_busy_page_makes_no_beat_late(tempo):
    with playing(tempo, rhythm.THICK) as tab:
        for _ in range(20):
            tab.evaluate("freeze(0.275)")
            tab.wait(0.3)
        chords = rhythm.beats(tab)
    rhythm.check_steady(chords, tempo)
    assert len(chords) > 6.5 * tempo / 60, f"only {len(chords)} beats sounded"
    assert all(len(strings) == 8 for _, strings in chords), "a chord hasn't got its eight notes"


def check_order(chords):
    heard = [strings for _, strings in chords]
    assert len(heard) > 32 and heard == [[i % 16] for i in range(len(heard))], f"it played {heard}"


def check_unhurried(chords, tempo):
    shortest = min(rhythm.gaps(chords))
    assert shortest > 60 / tempo - 0.002, f"at {tempo}, two beats are only {shortest:.3f} s apart"


def the_beat_is_kept_through_any_work(tempo):
    dice = random.Random(tempo)
    with playing(tempo, SCALE) as tab:
        for _ in range(60):
            tab.press(dice.choice(["Fold left over right", "Fold top over bottom", "Unfold once"]))
            work = dice.uniform(0, 0.7)
            tab.evaluate(f"freeze({work})")
            tab.wait(work + dice.uniform(0.02, 0.2))
        chords = rhythm.beats(tab)
    rhythm.check_steady(chords, tempo)
    check_order(chords)


def a_stall_makes_one_gap_and_no_rush():
    with playing(240, "e8_e12_e14_e15_p15.0.0_u_u_u_u") as tab:
        tab.evaluate("freeze(2)")
        tab.wait(5)
        chords = rhythm.beats(tab)
    check_unhurried(chords, 240)
    *others, longest = sorted(rhythm.gaps(chords))
    assert len(others) >= 12 and max(others) < 0.252 and longest < 2.5, f"its gaps are {others}, {longest}"


def no_stall_skips_or_crowds_a_beat(tempo):
    dice = random.Random(tempo)
    with playing(tempo, SCALE) as tab:
        for _ in range(30):
            stall = dice.uniform(0, 5)
            tab.evaluate(f"freeze({stall})")
            tab.wait(stall + dice.uniform(0.02, 1.5))
        chords = rhythm.beats(tab)
    check_unhurried(chords, tempo)
    check_order(chords)


def a_pause_is_silent_and_skips_no_beat(tempo):
    dice, silences = random.Random(tempo), []
    with playing(tempo, SCALE) as tab:
        for _ in range(30):
            tab.press("Pause")
            start = tab.evaluate("recorder.currentTime")
            tab.wait(dice.uniform(0.01, 1.5))
            silences.append((start + 0.25, tab.evaluate("recorder.currentTime")))
            tab.press("Play")
            tab.wait(dice.uniform(0.01, 2))
        chords = rhythm.beats(tab)
    check_unhurried(chords, tempo)
    check_order(chords)
    assert not any(start <= time <= end for time, _ in chords for start, end in silences), "it played on"


def a_speaker_that_is_slow_to_wake_loses_no_beat():
    sleepy = """
        const { resume } = AudioContext.prototype
        AudioContext.prototype.resume = async function () { setTimeout(() => resume.call(this), 900) }
    """
    with playing(240, SCALE, sleepy) as tab:
        tab.wait(10)
        chords = rhythm.beats(tab)
    rhythm.check_steady(chords, 240)
    assert abs(chords[0][0] - 0.3) < 0.002 and len(chords) == 40, f"it played {chords}"


def a_dinner_keeps_its_beat_across_every_join():
    with playing(420, rhythm.THICK) as tab:
        for _ in range(7):
            tab.press("Copy course")
        for step in range(64):
            rhythm.choose(tab, step % 8)
            tab.evaluate("freeze(0.275)")
            tab.wait(0.3)
        chords = rhythm.beats(tab)
    rhythm.check_steady(chords, 420)
    assert len(chords) > 8 * 16, f"only {len(chords)} beats sounded"
    assert all(len(strings) == 8 for _, strings in chords), "a chord hasn't got its eight notes"


def no_stall_costs_a_course_its_turn():
    dice, tempos = random.Random(1), [420, 420, 200, 300]
    with playing(420, f"{SCALE}x2/major_200_{SCALE}/major_100/major_300_{SCALE}") as tab:
        for _ in range(20):
            stall = dice.uniform(0, 3)
            tab.evaluate(f"freeze({stall})")
            tab.wait(stall + dice.uniform(0.02, 1.5))
        chords = rhythm.beats(tab)
    check_order(chords)
    delays = [gap - 60 / tempos[i // 16 % 4] for i, gap in enumerate(rhythm.gaps(chords))]
    assert len(delays) > 80 and min(delays) > -0.002, "a beat was rushed"
    assert sum(delay > 0.002 for delay in delays) <= 20, "more beats were late than there were stalls"


chromium.give_up_after(600)
a_busy_page_makes_no_beat_late(420)
a_busy_page_makes_no_beat_late(240)
a_stall_makes_one_gap_and_no_rush()
a_speaker_that_is_slow_to_wake_loses_no_beat()
a_dinner_keeps_its_beat_across_every_join()
no_stall_costs_a_course_its_turn()
for tempo in [100, 240, 330, 420]:
    no_stall_skips_or_crowds_a_beat(tempo)
    the_beat_is_kept_through_any_work(tempo)
    a_pause_is_silent_and_skips_no_beat(tempo)
