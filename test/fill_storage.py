#!/usr/bin/env python3
"""Fills Chromium's storage, which then takes a shorter recipe but not a longer list."""
import os
import signal
import sys

sys.dont_write_bytecode = True
import chromium

MINE = '"major_240_e8_p9.2.0"'
FILL = f"""
    localStorage.napkin = '{MINE}'
    for (let size = 1 << 23, stuffing = ""; size > 0; size >>= 1) {{
      try {{ stuffing = localStorage.stuffing = stuffing + "x".repeat(size) }} catch {{}}
    }}
"""

signal.signal(signal.SIGALRM, lambda *_: sys.exit("Chromium took too long"))
signal.alarm(300)
with chromium.open_tab(os.environ["SITE"]) as tab:
    tab.visit("/", FILL)
    tab.press("Fresh napkin")
    tab.wait(1)
    assert "can't store the list" in tab.evaluate("document.body.textContent"), "the page doesn't say so"
    assert tab.evaluate("localStorage.napkin") == MINE, "a reload would lose the guest's napkin"
