// What is holding each bead.
import ../rules/beads { Slot }
import ../rules/moves
import ../rules/pitch { Pitch }
import ./listener
import ./piano
import ./pinboard
import ./timbre

// A pointer is a mouse, a pen or one finger. While Shift is down, the arrow keys move its hand.
pub type Holder = pointer(id: Int) | shift

pub data Grip {
  slot: Slot,

  // Where the bead and the pointer were when it was caught, which needn't be by its middle. Shift
  // has no place on the screen.
  from: Pitch,
  client_x: F64?,

  // How far down the stage the hand is, from 0 to 1.
  height: F64? = none,
}

// They're in the order they were taken.
pub var all = Map<Holder, Grip>()
pub var has_dragged = false

// The last taken of the beads that are held. A pointer on a pinned bead doesn't hold it.
pub live last_held = @all.values().last_where(grip => not pinboard.board.is_pinned(grip.slot))?.slot

// A bead that was held with nothing on it would never roll again.
tested claim every slot, found in pinboard.board.slots {
  holders = @all.count((_, grip) => grip.slot == slot)
  match found?.hold {
    some(:held(_)) => holders == 1
    some(:pinned) => holders <= 1
    else => holders == 0
  }
}

pub fn held_by(holder: Holder) -> Slot? { @all.get(holder)?.slot }

// A second holder of the same bead takes it over.
pub fn grab(holder: Holder, slot: Slot, client_x: F64? = none) {
  claim moves.shifts_nothing(old pinboard.board.slots, pinboard.board.slots)
  claim piano.is_waiting
    == (old piano.is_waiting and pinboard.board.slots[slot]?.hold is not some(:held(_)))

  at = pinboard.board.slots[slot]?.pitch else return
  let_go(holder)
  free_bead(slot)
  @all[holder] = Grip { slot, from: at, client_x }
  var next = pinboard.board
  next.pull(slot, at)
  pinboard.set(next)
  if not pinboard.board.is_pinned(slot) { piano.end_wait() }
  listener.touch(slot)
}

pub fn pull(holder: Holder, hand: Pitch, height: F64) {
  claim moves.is_pull(
    old pinboard.board.slots,
    pinboard.board.slots,
    old @all.get(holder)?.slot,
    hand,
  )

  grip = @all.get(holder) else return
  slot = grip.slot
  @all[holder] = Grip { ..grip, height }
  var next = pinboard.board
  next.pull(slot, hand)
  next.follow_hand(timbre.curve, slot)
  pinboard.set(next)
  if not pinboard.board.is_pinned(slot) { @has_dragged = true }
}

// A holder lets go of whichever bead it has.
pub fn let_go(holder: Holder) {
  claim moves.shifts_nothing(old pinboard.board.slots, pinboard.board.slots)
  claim if old @all.get(holder)?.slot is some(slot) {
    pinboard.board.slots[slot]?.hold is not some(:held(_))
  }

  free_bead(held_by(holder) else return)
}

// A bead is taken from whichever holder has it.
pub fn free_bead(slot: Slot) {
  claim moves.shifts_nothing(old pinboard.board.slots, pinboard.board.slots)

  @all.retain((_, grip) => grip.slot != slot)
  var next = pinboard.board
  next.release(slot)
  pinboard.set(next)
}

// A button that's released over another window may never be reported.
task let_go_on_leaving {
  loop {
    await Window.wait_for(["blur"])
    for holder in @all.keys() { let_go(holder) }
  }
}
