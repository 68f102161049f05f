#!/usr/bin/env python3
"""Taps one note quickly in Chromium, and counts the attacks in the built page's output.

It keeps real time, so it needs a quiet machine, which the gate's isn't. Run it by itself:

    stet build && SITE=site/tmp/site slow/repeats.py
"""
import pathlib
import sys
import time

sys.path.append(str(pathlib.Path(__file__).resolve().parents[1] / "test"))
from support.chromium import expect_texts, open_tab, wait_for

# This records the level of whatever the page connects to the loudspeaker, every 512 samples.
WIRETAP = """
window.levels = [];
const connect = AudioNode.prototype.connect;
AudioNode.prototype.connect = function (target) {
  window.tap = this.context.createScriptProcessor(16384, 1, 1);
  tap.onaudioprocess = event => {
    const samples = event.inputBuffer.getChannelData(0);
    for (let at = 0; at < samples.length; at += 512) {
      levels.push(Math.hypot(...samples.subarray(at, at + 512)) / Math.sqrt(512));
    }
  };
  connect.call(this, tap);
  connect.call(tap, target);
  return connect.call(this, target);
};
"""


def attacks(levels):
    """An attack counts if the level has fallen to under half since the last."""
    count, is_rising, turn = 0, False, 0
    for level in levels:
        if is_rising and level < turn / 2:
            is_rising, turn = False, level
        elif not is_rising and level > max(turn * 2, 0.08):
            count, is_rising, turn = count + 1, True, level
        turn = max(turn, level) if is_rising else min(turn, level)
    return count


def until_silent(tab):
    time.sleep(1)
    wait_for("silence", lambda: tab.evaluate("levels.slice(-30)"), lambda end: end and max(end) < 0.001)
    return tab.evaluate("levels.splice(0)")


def expect_attacks(tab, count, what):
    if (heard := attacks(until_silent(tab))) != count:
        sys.exit(f"Expected {count} attacks from {what}, but heard {heard}.")


def tap_ten_times(down, up, gap):
    for _ in range(10):
        start = time.monotonic()
        down()
        time.sleep(0.05)
        up()
        time.sleep(max(0, start + gap - time.monotonic()))


with open_tab() as tab:
    tab.call("Page.addScriptToEvaluateOnNewDocument", source=WIRETAP)
    tab.resize(1280, 800)
    tab.visit("/?beads=p0&voice=strings")
    tab.evaluate("document.querySelector('[role=switch]').click()")
    tab.press("c")
    expect_texts(tab, ".summary", ["12 notes from Strings"])
    time.sleep(3)
    until_silent(tab)

    key = tab.middle_of(".key")
    players = {
        "Q": (lambda: tab.key("keyDown", "q", "KeyQ"), lambda: tab.key("keyUp", "q", "KeyQ")),
        "clicks": (lambda: tab.mouse("mousePressed", key), lambda: tab.mouse("mouseReleased", key)),
        "touches": (lambda: tab.touch("touchStart", key), lambda: tab.touch("touchEnd")),
    }
    for name, (down, up) in players.items():
        for gap in (0.15, 0.1):
            tap_ten_times(down, up, gap)
            expect_attacks(tab, 10, f"{name}, {gap} s apart")

    for count in range(50):
        tab.key("keyDown", "q", "KeyQ", repeat=count > 0)
        time.sleep(0.04)
    tab.key("keyUp", "q", "KeyQ")
    expect_attacks(tab, 1, "a held Q")
