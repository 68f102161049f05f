#!/usr/bin/env python3
"""Goes Back in a real browser, which wakes the earlier page where a page test would load it anew."""
from support.chromium import expect_texts, open_tab
from support.moves import scale_link

with open_tab() as tab:
    tab.visit("/?beads=p0_p702&voice=reed")
    tab.click("Remove Pearl")
    expect_texts(tab, ".reading", ["AmberG4 +2"])
    tab.visit("/?beads=p500&voice=bell")
    expect_texts(tab, ".reading", ["PearlF4"])
    tab.click("Overtone 2")
    expect_texts(tab, ".voice-name", ["Reshaped bell"])

    # The reload keeps what the woken page shows, and Yours is the voice that the tab had since.
    tab.go(-1)
    expect_texts(tab, ".reading", ["AmberG4 +2"])
    tab.go(0)
    expect_texts(tab, ".reading", ["AmberG4 +2"])
    expect_texts(tab, ".voice-name", ["Reed"])
    tab.click("Yours")
    expect_texts(tab, ".voice-name", ["Reshaped bell"])

    # A scale's link leaves the tab's work, and the page that Back wakes takes up the link's scale.
    tab.visit(scale_link("Fifth", "0_702"))
    expect_texts(tab, ".key .note", ["C4", "G4 +2"])
    expect_texts(tab, ".reading", ["AmberG4 +2"])
    assert tab.go(-1), "Back should wake the earlier page."
    expect_texts(tab, ".key .note", ["C4", "G4 +2"])
    expect_texts(tab, ".voice-name", ["Reshaped bell"])
