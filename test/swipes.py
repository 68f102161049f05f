#!/usr/bin/env python3
"""Swipes the built page on short screens, since a page test scrolls to whatever it touches."""
import sys
import time

from support.chromium import expect_texts, open_tab, wait_for

STRIP = 44

# Chromium moves a broad finger to anything that's this near.
REACH = 16

# The boxes of all that keeps a swipe for itself, from the page's top left, less what's clipped.
TAKERS = """
[...document.querySelectorAll('body *')]
  .filter(it => getComputedStyle(it).touchAction == 'none' || it.matches('.stage *'))
  .filter(it => getComputedStyle(it).pointerEvents != 'none')
  .map(it => {
    let { left, right, top, bottom } = it.getBoundingClientRect();
    const frame = it.closest('.frame');
    if (frame && getComputedStyle(frame).overflowX == 'clip') {
      const margin = parseFloat(getComputedStyle(frame).overflowClipMargin);
      right = Math.min(right, frame.getBoundingClientRect().right + margin);
    }
    return { across: [left, right], down: [top + scrollY, bottom + scrollY] };
  })
"""


def drag(tab, start, right=0, down=0):
    finger = {"radiusX": REACH, "radiusY": REACH}
    tab.touch("touchStart", {**start, **finger})
    for step in range(1, 9):
        tab.touch("touchMove", {"x": start["x"] + right * step / 8, "y": start["y"] + down * step / 8, **finger})
    time.sleep(0.15)
    tab.touch("touchEnd")


def swipe_to(tab, selector, x, height):
    for _ in range(20):
        y = tab.middle_of(selector)["y"]
        if 0 < y < height:
            return
        drag(tab, {"x": x, "y": height / 2}, down=height * (0.45 if y < 0 else -0.45))
    sys.exit(f"Swipes at x = {x} never reached {selector}, and left {len(tab.texts('.bead'))} beads.")


def scroll_to_stage(tab):
    tab.evaluate("document.querySelector('.stage').scrollIntoView({ block: 'center' })")


def amber_pitch(tab):
    return int(tab.evaluate("document.querySelector('#bead-1').ariaValueNow"))


def widest_gap(spans, start, end):
    widest = 0
    for low, high in sorted(spans):
        widest = max(widest, min(low - REACH, end) - start)
        start = max(start, high + REACH)
    return max(widest, end - start)


def expect_a_strip_at_every_scroll(tab, width, height):
    tab.resize(width, height)
    wait_for(f"a page that's {width} wide", lambda: tab.evaluate("document.documentElement.scrollWidth"), width.__eq__)
    takers = tab.evaluate(TAKERS)
    for top in range(tab.evaluate("document.documentElement.scrollHeight") - height + 1):
        seen = [box for box in takers if box["down"][1] > top - REACH and box["down"][0] < top + height + REACH]
        upright = widest_gap([box["across"] for box in seen], 0, width)
        level = widest_gap([box["down"] for box in seen], top, top + height)
        if max(upright, level) < STRIP:
            sys.exit(f"At {width} by {height}, scrolled by {top}, the thickest strip is {max(upright, level)}.")


with open_tab() as tab:
    for width, height in [(844, 340), (667, 331), (800, 304)]:
        tab.resize(width, height)
        tab.visit(f"/?beads=p0_702&size={width}")
        for x in (width - STRIP, width - 1):
            scroll_to_stage(tab)
            swipe_to(tab, ".keys", x, height)
            swipe_to(tab, "h1", x, height)
        expect_texts(tab, ".reading", ["PearlC4", "AmberG4 +2"])

        # Taking hold of a bead doesn't scroll, even if it's partly off the screen.
        tab.evaluate(f"scrollBy(0, {tab.box_of('#bead-1')['y'] + 10})")
        scrolled = tab.evaluate("scrollY")
        drag(tab, tab.middle_of("#bead-1"), right=tab.box_of(".stage")["width"] * 500 / 1800)
        wait_for("Amber at the octave", lambda: amber_pitch(tab), (1200).__eq__)
        assert tab.evaluate("scrollY") == scrolled

    # These sizes are on both sides of each place where the layout changes.
    tab.visit("/?beads=p-200_p1600_702")
    tab.press("c")
    wait_for("the keys", lambda: tab.texts(".key"), bool)
    for width in (320, 379, 380, 568, 699, 700, 844, 959, 960, 1100, 1280, 1920):
        for height in (300, 340, 390, 430, 470, 499, 500, 600, 759, 760, 1080):
            expect_a_strip_at_every_scroll(tab, width, height)
