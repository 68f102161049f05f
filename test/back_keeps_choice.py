#!/usr/bin/env python3
"""Goes Back and Forward in a real browser, to pages that were asleep while the shelf changed."""
import time

from support.chromium import open_tab
from support.moves import GONG, expect_chosen, keep, remove, scale_link, wait_until_saved

with open_tab() as tab:
    tab.visit("/")
    tab.visit(scale_link("Fifth", "0_702"))
    keep(tab, "Fifth")
    wait_until_saved(tab)
    tab.click("Choose Fifth")
    time.sleep(3)
    assert tab.go(-1), "Back should wake the first page."
    expect_chosen(tab, "Fifth", ["1:1", "3:2"])
    tab.go(0)
    expect_chosen(tab, "Fifth", ["1:1", "3:2"])

with open_tab() as tab:
    for voice in ("Strings", "Gong"):
        tab.visit(f"/?beads=p0&voice={voice.lower()}")
        tab.click("Capture the valleys")
        keep(tab, voice)
        wait_until_saved(tab)
        time.sleep(3)
    tab.click("Choose Gong")
    for offset in (-1, 1):
        tab.go(offset)
        expect_chosen(tab, "Gong", GONG)
    remove(tab, "Gong")
    wait_until_saved(tab)
    tab.go(-1)
    expect_chosen(tab, "Latest capture", GONG)
