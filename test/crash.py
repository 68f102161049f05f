#!/usr/bin/env python3
"""Kills a real browser after captures and changes to the shelf, since a page test's storage never loses a write."""
import time

from support.chromium import expect_texts, open_tab
from support.moves import GONG, keep, remove, rename


def capture(tab, preset):
    tab.click(preset)
    expect_texts(tab, ".voice-name", [preset])
    expect_texts(tab, ".total.rolling", [])
    tab.click("Capture the valleys")


def crash(tab):
    time.sleep(2)
    tab.kill()
    tab.start()
    tab.visit("/")


with open_tab() as tab:
    tab.visit("/")
    capture(tab, "Strings")
    time.sleep(7)  # By now the browser has written this one out, and won't hurry with the next.
    capture(tab, "Gong")
    crash(tab)
    expect_texts(tab, ".summary", ["8 notes from Gong"])
    expect_texts(tab, ".key strong", GONG)

    shelf = []
    for address, preset, name in [
        ("/?beads=p0", "Strings", "Strings"),
        ("/?beads=p0", "Gong", "Gong"),
        ("/?beads=p400", "Strings", "Strings 2"),
        ("/?beads=p700", "Strings", "Strings 2"),
    ]:
        tab.visit(address)
        capture(tab, preset)
        keep(tab, name)
        shelf.append(name)
        expect_texts(tab, ".kept", shelf)
        if address == "/?beads=p400":
            rename(tab, name, "Quince moon?")
            shelf[-1] = "Quince moon?"
        if address != "/?beads=p700":
            time.sleep(2)

    crash(tab)
    expect_texts(tab, ".kept", ["Strings", "Gong", "Quince moon?", "Strings 2"])

    rename(tab, "Gong", "Gamelan")
    remove(tab, "Strings")
    crash(tab)
    expect_texts(tab, ".kept", ["Gamelan", "Quince moon?", "Strings 2"])
    tab.click("Choose Gamelan")
    expect_texts(tab, ".key strong", GONG)
