#!/usr/bin/env python3
"""Goes Back and Forward in a real browser, to pages that were asleep while the shelf changed."""
import time

from support.chromium import open_tab
from support.moves import expect_chosen, go, keep, remove, visit

FIFTH = "/?scale=Fifth&notes=0_702&root=0&timbre=gong&v=1"
GONG = ["1:1", "240¢", "335¢", "480¢", "720¢", "960¢", "2:1", "1440¢"]

with open_tab() as tab:
    visit(tab, "/")
    visit(tab, FIFTH)
    keep(tab, "Fifth")
    tab.click("Choose Fifth")
    time.sleep(3)
    assert go(tab, -1), "Back should wake the first page."
    expect_chosen(tab, "Fifth", ["1:1", "3:2"])
    go(tab, 0)
    expect_chosen(tab, "Fifth", ["1:1", "3:2"])

with open_tab() as tab:
    for voice in ("Strings", "Gong"):
        visit(tab, f"/?beads=p0&voice={voice.lower()}")
        tab.click("Capture the valleys")
        keep(tab, voice)
        time.sleep(3)
    tab.click("Choose Gong")
    for offset in (-1, 1):
        go(tab, offset)
        expect_chosen(tab, "Gong", GONG)
    remove(tab, "Gong")
    go(tab, -1)
    expect_chosen(tab, "Latest capture", GONG)
