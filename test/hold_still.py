#!/usr/bin/env python3
"""Makes the page outgrow its window. Stet's own tests hide the scroll bar that then appears."""
import os
import signal
import sys

sys.dont_write_bytecode = True
import chromium

MINE = """localStorage.napkin = '"major_240_p0.0.0"'"""
PLACES = """[...document.querySelectorAll("header > .bar > button, #folded")]
    .map(it => it.getBoundingClientRect().toJSON())"""
SCROLLS = "document.documentElement.scrollHeight > innerHeight"


def resize(tab, height):
    tab.call("Emulation.setDeviceMetricsOverride", width=1280, height=height, deviceScaleFactor=1, mobile=False)


signal.signal(signal.SIGALRM, lambda *_: sys.exit("Chromium took too long"))
signal.alarm(300)
with chromium.open_tab(os.environ["SITE"]) as tab:
    resize(tab, 1200)
    tab.visit("/", MINE)
    resize(tab, tab.evaluate("Math.ceil(document.querySelector('main').offsetHeight)") + 10)
    before = tab.evaluate(PLACES)
    assert not tab.evaluate(SCROLLS), "the page should fit at first"
    tab.press("Fresh napkin")
    tab.wait(1)
    assert tab.evaluate(SCROLLS), "the new entry should make it too long"
    assert tab.evaluate(PLACES) == before, "the scroll bar has moved the buttons or the plate"
