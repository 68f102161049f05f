#!/usr/bin/env python3
"""Swipes the built page on short screens, since a page test scrolls to whatever it touches."""
import sys
import time

from support.chromium import expect_texts, open_tab, wait_for

STRIP = 44


def drag(tab, start, right=0, down=0):
    # This is a broad finger, which Chromium moves to anything that's within 16 pixels of it.
    finger = {"radiusX": 20, "radiusY": 20}
    tab.touch("touchStart", {**start, **finger})
    for step in range(1, 9):
        tab.touch("touchMove", {"x": start["x"] + right * step / 8, "y": start["y"] + down * step / 8, **finger})
    time.sleep(0.15)
    tab.touch("touchEnd")


def swipe_to(tab, selector, x, height):
    for _ in range(20):
        y = tab.middle_of(selector)["y"]
        if 0 < y < height:
            return
        drag(tab, {"x": x, "y": height / 2}, down=height * (0.45 if y < 0 else -0.45))
    sys.exit(f"Swipes at x = {x} never reached {selector}, and left {len(tab.texts('.bead'))} beads.")


def scroll_to_stage(tab):
    tab.evaluate("document.querySelector('.stage').scrollIntoView({ block: 'center' })")


def amber_pitch(tab):
    return int(tab.evaluate("document.querySelector('#bead-1').ariaValueNow"))


with open_tab() as tab:
    for width, height in [(844, 340), (667, 331), (800, 304)]:
        tab.resize(width, height)
        tab.visit(f"/?beads=p0_702&size={width}")
        for x in (width - STRIP, width - 1):
            scroll_to_stage(tab)
            swipe_to(tab, ".keys", x, height)
            swipe_to(tab, "h1", x, height)
        expect_texts(tab, ".reading", ["PearlC4", "AmberG4 +2"])

        # Taking hold of a bead doesn't scroll, even if it's partly off the screen.
        tab.evaluate(f"scrollBy(0, {tab.box_of('#bead-1')['y'] + 10})")
        scrolled = tab.evaluate("scrollY")
        drag(tab, tab.middle_of("#bead-1"), right=tab.box_of(".stage")["width"] * 500 / 1800)
        wait_for("Amber at the octave", lambda: amber_pitch(tab), (1200).__eq__)
        assert tab.evaluate("scrollY") == scrolled
