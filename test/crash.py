#!/usr/bin/env python3
"""Kills a real browser after each capture, since a page test's storage never loses a write."""
import time

from support.chromium import expect_texts, open_tab

GONG = ["1:1", "240¢", "335¢", "480¢", "720¢", "960¢", "2:1", "1440¢"]


def capture(tab, preset):
    tab.click(preset)
    expect_texts(tab, ".voice-name", [preset])
    expect_texts(tab, ".total.rolling", [])
    tab.click("Capture the valleys")


def crash(tab):
    time.sleep(2)
    tab.kill()
    tab.start()
    tab.visit("/")


with open_tab() as tab:
    tab.visit("/")
    capture(tab, "Strings")
    time.sleep(7)  # By now the browser has written this one out, and won't hurry with the next.
    capture(tab, "Gong")
    crash(tab)
    expect_texts(tab, ".summary", ["8 notes from Gong"])
    expect_texts(tab, ".key strong", GONG)
