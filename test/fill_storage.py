#!/usr/bin/env -S python3 -B
"""Fills Chromium's storage, which then takes a shorter recipe but not a longer list."""
import chromium

MINE = "major_240_e8_p9.2.0"
FILL = """
    for (let size = 1 << 23, stuffing = ""; size > 0; size >>= 1) {
      try { stuffing = localStorage.stuffing = stuffing + "x".repeat(size) } catch {}
    }
"""

chromium.give_up_after(300)
with chromium.open_tab() as tab:
    tab.visit("/", chromium.with_saved(MINE), FILL)
    tab.press("Fresh napkin")
    tab.wait(1)
    assert "can't store the list" in tab.text(), "the page doesn't say so"
    assert tab.saved() == MINE, "a reload would lose the guest's napkin"
