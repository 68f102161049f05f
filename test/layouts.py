#!/usr/bin/env python3
"""Types on other keyboards, since a page test's keys are always where a US keyboard has them."""
import sys

from support.chromium import expect_texts, open_tab

NOTE_ROW = [f"Key{letter}" for letter in "QWERTYUIOP"] + ["BracketLeft", "BracketRight"]
CODES = NOTE_ROW + [f"Key{letter}" for letter in "ASDFGHJKL"] + ["Semicolon", "Quote"]
CODES += [f"Key{letter}" for letter in "ZXCVBNM"] + ["Comma", "Period", "Slash"]

# What each of those keys types by itself, and then with Shift.
LAYOUTS = {
    "US": ("qwertyuiop[]asdfghjkl;'zxcvbnm,./", 'QWERTYUIOP{}ASDFGHJKL:"ZXCVBNM<>?'),
    "Dvorak": ("',.pyfgcrl/=aoeuidhtns-;qjkxbmwvz", '"<>PYFGCRL?+AOEUIDHTNS_:QJKXBMWVZ'),
    "Russian": ("йцукенгшщзхъфывапролджэячсмитьбю.", "ЙЦУКЕНГШЩЗХЪФЫВАПРОЛДЖЭЯЧСМИТЬБЮ,"),
    "French": ("azertyuiop^$qsdfghjklmùwxcvbn,;:!", "AZERTYUIOP¨£QSDFGHJKLM%WXCVBN?./§"),
    "Workman": ("qdrwbjfup;[]ashtgyneoi'zxmcvkl,./", 'QDRWBJFUP:{}ASHTGYNEOI"ZXMCVKL<>?'),
}

SHORTCUTS = {"n": "drop", "c": "capture", "m": "sound", "?": "help"}


def undo_shortcuts(tab):
    """Says which shortcuts have run, and leaves the page so that each would show again."""
    ran = []
    if tab.texts("#help"):
        ran.append("help")
        tab.click("Close")
    if len(tab.texts(".bead")) > 1:
        ran.append("drop")
        tab.click("Remove Amber")
    if "Mute" in tab.texts("button"):
        ran.append("sound")
        tab.click("Mute")
    if tab.texts(".summary")[0].endswith(voice := tab.texts(".voice-name")[0]):
        ran.append("capture")
        tab.click("Flute" if voice == "Strings" else "Strings")
    return ran


def try_every_key(tab, layout, shift):
    keys = zip(CODES, LAYOUTS[layout][shift], LAYOUTS["US"][shift], strict=True)
    for code, typed, typed_in_us in keys:
        shortcut = SHORTCUTS.get(typed) or SHORTCUTS.get(typed_in_us)
        expected = [shortcut] if shortcut and code not in NOTE_ROW else []
        tab.press(typed, code, shift)
        if (ran := undo_shortcuts(tab)) != expected:
            sys.exit(f"On {layout}, {typed} at {code} ran {ran}, and not {expected}.")


with open_tab() as tab:
    tab.visit("/?beads=p0")

    # Dvorak
    tab.press("j", "KeyC")
    expect_texts(tab, ".summary", ["12 notes from Strings"])
    tab.click("Flute")
    tab.key("keyDown", "c", "KeyI")
    expect_texts(tab, ".key.down .note", ["A4 −16"])
    tab.key("keyUp", "c", "KeyI")
    expect_texts(tab, ".summary", ["12 notes from Strings"])
    tab.press("Z", "Slash", shift=True)
    expect_texts(tab, "#help", ["Why notes attract"])
    tab.click("Close")

    # Russian
    tab.press("с", "KeyC")
    expect_texts(tab, ".summary", ["4 notes from Flute"])

    undo_shortcuts(tab)
    for layout in LAYOUTS:
        for shift in (False, True):
            try_every_key(tab, layout, shift)
