// The page's board. No other file can assign it, so every change comes through these functions.
// No claim would see an assignment that's added here, so nothing else belongs in this file.
import ../rules/beads { Slot, keeps_pins }
import ../rules/board { Board }
import ./arrival

pub var board = arrival.first_board()

pub fn set(take next: Board) {
  // Whatever calls this has to prove that it moves no pin.
  proved require keeps_pins(@board.slots, next.slots)

  @board = next
}

// These two can lose a pin, so app.stet says who may call them.
pub fn toggle_pin(slot: Slot) { @board.toggle_pin(slot) }

pub fn remove(slot: Slot) { @board.remove(slot) }
