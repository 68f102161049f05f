#!/usr/bin/env python3
"""Has two real tabs change the shelf at the same moment, where a page test's tabs take turns."""
import time

from support.chromium import expect_texts, open_tab, wait_for
from support.moves import scale_link, start_removing, start_renaming


def open_scale(tab, note):
    tab.visit(scale_link("Tie", note))
    expect_texts(tab, ".key strong", [f"{note}¢"])


def together(*presses):
    moment = time.time() + 0.5
    for tab, label in presses:
        tab.click(label, at=moment)
    time.sleep(2)


def expect_shelf(tabs, count):
    """Both tabs list this many scales, under the same names, of which no two are alike."""
    wait_for(
        f"{count} scales",
        lambda: [tab.texts(".kept") for tab in tabs],
        lambda lists: lists[0] == lists[1] and len(set(lists[0])) == len(lists[0]) == count,
    )


with open_tab() as one:
    other = one.other_tab()
    tabs = (one, other)

    # Different scales that want one name are both kept, and the same scale is kept once.
    for notes, count in [((10, 20), 2), ((30, 40), 4), ((50, 50), 5)]:
        for tab, note in zip(tabs, notes):
            open_scale(tab, note)
        together((one, "Keep"), (other, "Keep"))
        expect_shelf(tabs, count)

    names = one.texts(".kept")
    start_renaming(one, names[0], "Same")
    start_renaming(other, names[2], "Same")
    together((one, "Rename"), (other, "Rename"))
    expect_shelf(tabs, 5)

    # One tab's removal doesn't take what the other is keeping.
    open_scale(one, 60)
    open_scale(other, 60)
    start_removing(other, names[4])
    together((one, "Keep"), (other, "Remove"))
    open_scale(one, 70)
    expect_shelf(tabs, 5)

    found = []
    for name in one.texts(".kept"):
        one.click(f"Choose {name}")
        found += one.texts(".key strong")
    assert sorted(found) == ["10¢", "20¢", "30¢", "40¢", "60¢"], found
