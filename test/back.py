#!/usr/bin/env python3
"""Goes Back and Forward in a real browser, to pages that were asleep while the shelf changed."""
import time

from support.chromium import expect_texts, open_tab, wait_for

CHOSEN = ".choose[aria-pressed=true]"
FIFTH = "/?scale=Fifth&notes=0_702&root=0&timbre=gong&v=1"
GONG = ["1:1", "240¢", "335¢", "480¢", "720¢", "960¢", "2:1", "1440¢"]


def arrive(tab, step):
    """Takes a step that ends on another page, and returns whether that was woken."""
    here = tab.evaluate("window.mark ??= Math.random()")
    step()
    wait_for("another page", lambda: tab.evaluate("window.mark"), lambda mark: mark != here)
    wait_for("the shelf", lambda: tab.texts(".kept, .none-kept"), bool)
    return tab.evaluate("'mark' in window")


def visit(tab, address):
    arrive(tab, lambda: tab.visit(address))


def go(tab, offset):
    return arrive(tab, lambda: tab.evaluate(f"history.go({offset})"))


def keep(tab, name):
    tab.click("Keep")
    wait_for(f"{name} on the shelf", lambda: tab.texts(".kept"), lambda names: name in names)


def remove(tab, name):
    tab.click(f"Remove the scale {name}")
    wait_for("the question", lambda: tab.texts("dialog.confirm"), bool)
    tab.click("Remove")
    wait_for(f"{name} to go", lambda: tab.texts(".kept"), lambda names: name not in names)


def expect_chosen(tab, name, keys):
    """A woken page takes a moment to read the shelf, and the choice has to outlast that."""
    time.sleep(1)
    expect_texts(tab, CHOSEN, [name])
    expect_texts(tab, ".key strong", keys)


with open_tab() as tab:
    visit(tab, "/")
    visit(tab, FIFTH)
    keep(tab, "Fifth")
    tab.click("Choose Fifth")
    time.sleep(3)
    assert go(tab, -1), "Back should wake the first page."
    expect_chosen(tab, "Fifth", ["1:1", "3:2"])
    go(tab, 0)
    expect_chosen(tab, "Fifth", ["1:1", "3:2"])

with open_tab() as tab:
    for voice in ("Strings", "Gong"):
        visit(tab, f"/?beads=p0&voice={voice.lower()}")
        tab.click("Capture the valleys")
        keep(tab, voice)
        time.sleep(3)
    tab.click("Choose Gong")
    for offset in (-1, 1):
        go(tab, offset)
        expect_chosen(tab, "Gong", GONG)
    remove(tab, "Gong")
    time.sleep(2)
    go(tab, -1)
    expect_chosen(tab, "Latest capture", GONG)
