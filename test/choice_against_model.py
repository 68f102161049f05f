#!/usr/bin/env python3
"""Wanders through a tab's history while the shelf changes, and compares its choice with a model's."""
import random

from support.chromium import open_tab
from support.moves import expect_chosen, keep, remove, scale_link, wait_until_saved

STEPS = ["beads", "link", "keep", "keep", "choose", "remove", "move", "move", "move"]


def wander(tab, rng):
    """Each scale has one note, and is named for it. None stands for Latest capture."""
    tab.visit("/?beads=p0&voice=flute")
    tab.click("Capture the valleys")
    shelf, linked, chosen, place, last_place = [], None, None, 0, 0
    for note, step in enumerate(rng.sample(STEPS * 3, len(STEPS) * 3), start=10):
        if step in ("beads", "link", "keep"):
            place = last_place = place + 1
        if step == "beads":
            tab.visit(f"/?beads=p{note}")
            linked, chosen = None, chosen if chosen in shelf else None
        elif step in ("link", "keep"):
            tab.visit(scale_link(note, note))
            linked, chosen = note, "linked"
            if step == "keep":
                keep(tab, str(note))
                wait_until_saved(tab)
                shelf.append(chosen := note)
                tab.click(f"Choose {note}")
        elif step == "choose" and shelf:
            tab.click(f"Choose {(chosen := rng.choice(shelf))}")
        elif step == "remove" and shelf:
            remove(tab, str(gone := shelf.pop()))
            wait_until_saved(tab)
            chosen = None if chosen == gone else chosen
        elif step == "move" and last_place:
            to = rng.choice([other for other in range(last_place + 1) if 0 < abs(other - place) < 4])
            tab.go(to - place)
            place = to

        if chosen is None:
            expect_chosen(tab, "Latest capture", ["1:1", "3:2", "888¢", "2:1"])
        elif chosen == "linked":
            expect_chosen(tab, f"{linked}from a link", [f"{linked}¢"])
        else:
            expect_chosen(tab, str(chosen), [f"{chosen}¢"])


for seed, flags in [(1, []), (2, ["--disable-features=BackForwardCache"])]:
    with open_tab(*flags) as tab:
        wander(tab, random.Random(seed))
