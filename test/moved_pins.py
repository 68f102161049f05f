#!/usr/bin/env python3
"""Adds code that would move a pin to a copy of the project, and expects `stet prove` to refuse it."""
from support.edits import expect_edits_refused

ON_RESIZE = """
task start_over {
  loop {
    await Window.wait_for(["resize"])
    for holder in @all.keys() { let_go(holder) }
    %s
  }
}
"""

UNDO_BUTTON = """
pub view Undo() {
  var earlier = pinboard.board

  <button on.click={pinboard.set(@earlier)}>"Undo"</button>
}
"""

UNPROVED = "It couldn't prove `keeps_pins(@board.slots, next.slots)`"


def expect_refusal(file, code, reason, imports=""):
    expect_edits_refused({file: lambda source: imports + source + code}, reason)


for change, reason in [
    ("@board = first_board()", "There's no var or live value called `board` here"),
    ("pinboard.board = first_board()", "Only a var's own file can change it"),
    ("pinboard.set(first_board())", UNPROVED),
    ("pinboard.remove(0)", "never uses Board.remove"),
    ("pinboard.toggle_pin(0)", "never uses Board.toggle_pin"),
]:
    opening = "import ./arrival { first_board }\n" if "first_board" in change else ""
    expect_refusal("state/grips.stet", ON_RESIZE % change, reason, opening)

expect_refusal("views/tray.stet", UNDO_BUTTON, UNPROVED)
