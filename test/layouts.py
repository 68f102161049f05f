#!/usr/bin/env python3
"""Types on other keyboards, since a page test's keys are always where a US keyboard has them."""
from support.chromium import expect_texts, open_tab

with open_tab() as tab:
    tab.visit("/?beads=p0")

    # Dvorak
    tab.press("j", "KeyC")
    expect_texts(tab, ".summary", ["12 notes from Strings"])
    tab.click("Flute")
    tab.key("keyDown", "c", "KeyI")
    expect_texts(tab, ".key.down .note", ["A4 −16"])
    tab.key("keyUp", "c", "KeyI")
    expect_texts(tab, ".summary", ["12 notes from Strings"])
    tab.press("Z", "Slash", shift=True)
    expect_texts(tab, "#help", ["Why notes attract"])
    tab.click("Close")

    # Russian
    tab.press("с", "KeyC")
    expect_texts(tab, ".summary", ["4 notes from Flute"])
