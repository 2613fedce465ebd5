#!/usr/bin/env -S python3 -B
"""Makes the page outgrow its window. Stet's own tests hide the scroll bar that then appears."""
import chromium

PLACES = """[...document.querySelectorAll("header > .bar > button, #folded")]
    .map(it => it.getBoundingClientRect().toJSON())"""
SCROLLS = "document.documentElement.scrollHeight > innerHeight"

chromium.give_up_after(300)
with chromium.open_tab() as tab:
    tab.resize(1280, 1200)
    tab.visit("/", chromium.with_saved("major_240_p0.0.0"))
    tab.resize(1280, tab.evaluate("Math.ceil(document.querySelector('main').offsetHeight)") + 10)
    before = tab.evaluate(PLACES)
    assert not tab.evaluate(SCROLLS), "the page should fit at first"
    tab.press("Fresh napkin")
    tab.wait(1)
    assert tab.evaluate(SCROLLS), "the new entry should make it too long"
    assert tab.evaluate(PLACES) == before, "the scroll bar has moved the buttons or the plate"
