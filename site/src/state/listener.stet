// The listener is the bead whose landscape is on show, which is the last one that was touched.
import ../rules/beads { Hold, Slot }
import ../rules/landscape { Landscape }
import ./pinboard
import ./timbre

var last_touched = last_loose()

// A pinned bead feels nothing. While there's no listener, the landscape is the one that a new bead
// would feel.
pub live slot = if @last_touched is some(last) and not pinboard.board.is_pinned(last) {
  some(last)
} else {
  none
}

pub live landscape = Landscape.of(pinboard.board, timbre.curve, @slot)

fn last_loose() -> Slot? {
  Slot.of(try pinboard.board.slots.find_last_where(bead => bead?.hold == Hold.loose))
}

pub fn touch(touched: Slot) {
  claim pinboard.board.slots == old pinboard.board.slots

  if not pinboard.board.is_pinned(touched) { @last_touched = touched }
}

pub fn forget(removed: Slot) {
  if @last_touched == removed { @last_touched = none }
}
