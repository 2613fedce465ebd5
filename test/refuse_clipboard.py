#!/usr/bin/env -S python3 -B
"""Copies a link in a browser that refuses its clipboard, which Stet's own tests can't do."""
import chromium

MINE = "major_240_e8_p9.2.0"
REFUSE = """
    navigator.clipboard.write = navigator.clipboard.writeText =
      async () => { throw new DOMException("refused", "NotAllowedError") }
"""

chromium.give_up_after(300)
with chromium.open_tab() as tab:
    tab.visit("/", chromium.with_saved(MINE), REFUSE)
    tab.press("Copy link")
    tab.wait(1)
    assert "The link couldn't be copied, but it's now in the address bar." in tab.text(), "the page doesn't say so"
    assert tab.evaluate("location.hash") == f"#{MINE}", "the link isn't in the address"
    assert tab.evaluate("document.querySelector('[aria-label=Undo]').disabled"), "it was taken for a step"

    # The first arrow aims at beat 13, G4, and the second at F♯4.
    for key in ["ArrowUp", "ArrowDown", "Enter"]:
        tab.press_on_plate(key)
    tab.wait(1)
    assert tab.saved() == f"{MINE}_p12.6.1", "the punch wasn't saved"
    assert tab.evaluate("location.href") == f"{tab.origin}/", "the link has outlasted a step"
