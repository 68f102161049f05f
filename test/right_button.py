#!/usr/bin/env python3
"""Holds the right mouse button down in a real browser, since a page test can only click with it."""
import time

from support.chromium import expect_texts, open_tab

# Each place to press, and what the left button leaves there for as long as it's down.
PLACES = {"#bead-1": "#bead-1.held", ".key": ".key.down", ".caption h2": "#bead-2.held"}


def counts_while_down(tab, place, button, selectors):
    point = tab.middle_of(place)
    tab.mouse("mousePressed", point, button)
    time.sleep(0.3)
    counts = [len(tab.texts(selector)) for selector in selectors]
    tab.mouse("mouseReleased", point, button)
    return counts


with open_tab() as tab:
    tab.resize(1280, 800)
    tab.visit("/?beads=p0_702&voice=strings")
    tab.click("Capture the valleys")
    time.sleep(4)  # The scale plays through.
    expect_texts(tab, ".key.down", [])

    # The caption lets presses through, so it marks an empty spot of the stage.
    for place in PLACES:
        counts = counts_while_down(tab, place, "right", [".bead", ".bead.held", ".key.down"])
        assert counts == [2, 0, 0], (place, counts)

    for place, taken in PLACES.items():
        assert counts_while_down(tab, place, "left", [taken]) == [1], place
