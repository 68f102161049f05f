#!/usr/bin/env python3
"""Goes Back in a real browser, which wakes the earlier page where a page test would load it anew."""
from support.chromium import expect_texts, open_tab, wait_for


def leave_for(tab, address):
    """Chromium won't keep a page for Back if it's left while it's still opening its storage."""
    wait_for("the shelf", lambda: tab.texts(".none-kept"), bool)
    tab.visit(address)


with open_tab() as tab:
    tab.visit("/?beads=p0_p702&voice=reed")
    tab.click("Remove Pearl")
    expect_texts(tab, ".reading", ["AmberG4 +2"])
    leave_for(tab, "/?beads=p500&voice=bell")
    expect_texts(tab, ".reading", ["PearlF4"])
    tab.click("Overtone 2")
    expect_texts(tab, ".voice-name", ["Reshaped bell"])

    # The reload keeps what the woken page shows, and Yours is the voice that the tab had since.
    tab.evaluate("history.back()")
    expect_texts(tab, ".reading", ["AmberG4 +2"])
    tab.evaluate("window.isOld = true; location.reload()")
    wait_for("a reload", lambda: tab.evaluate("!window.isOld"), bool)
    expect_texts(tab, ".reading", ["AmberG4 +2"])
    expect_texts(tab, ".voice-name", ["Reed"])
    tab.click("Yours")
    expect_texts(tab, ".voice-name", ["Reshaped bell"])

    # A scale's link leaves the tab's work, and the page that Back wakes takes up the link's scale.
    tab.evaluate("window.isEarlier = true")
    leave_for(tab, "/?scale=Fifth&notes=0_702&root=0&timbre=gong&v=1")
    expect_texts(tab, ".key .note", ["C4", "G4 +2"])
    expect_texts(tab, ".reading", ["AmberG4 +2"])
    tab.evaluate("history.back()")
    wait_for("the woken page", lambda: tab.evaluate("window.isEarlier"), bool)
    expect_texts(tab, ".key .note", ["C4", "G4 +2"])
    expect_texts(tab, ".voice-name", ["Reshaped bell"])
