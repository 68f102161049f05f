// What can be done to a bead on the pitch line without holding it. Each function that changes the
// board says what becomes of every bead, as those in grips.stet, piano.stet and rolling.stet do.
import ../rules/beads { Bead, Slot }
import ../rules/landscape { Landscape }
import ../rules/moves
import ../rules/pitch { Pitch }
import ./grips
import ./listener
import ./piano
import ./pinboard
import ./timbre

// An arrow key moves a bead this far if there's no valley in that direction.
const plain_hop = 100

pub var has_hopped = false

pub live is_empty = pinboard.board.slots.all(bead => bead is none)
pub live is_full = pinboard.board.slots.all(bead => bead is not none)

// Returns none if the line is full.
pub fn drop(at: Pitch) -> Slot? {
  claim moves.is_drop(old pinboard.board.slots, pinboard.board.slots, at, result)
  claim piano.is_waiting == (old piano.is_waiting and result is none)

  var next = pinboard.board
  slot = try next.add(Bead { pitch: at })
  pinboard.set(next)
  piano.end_wait()
  listener.touch(slot)
  slot
}

pub fn remove(slot: Slot) {
  claim moves.is_removal(old pinboard.board.slots, pinboard.board.slots, slot)

  grips.free_bead(slot)
  pinboard.remove(slot)
  listener.forget(slot)
}

pub fn toggle_pin(slot: Slot) {
  claim moves.is_pin_toggle(old pinboard.board.slots, pinboard.board.slots, slot)

  grips.free_bead(slot)
  pinboard.toggle_pin(slot)
  listener.touch(slot)
}

// Moves a bead to the next valley above it, or below it if the direction is -1.
pub fn hop(slot: Slot, direction: Int) {
  claim moves.shifts_only(old pinboard.board.slots, pinboard.board.slots, slot)
  claim piano.is_waiting
    == (old piano.is_waiting and pinboard.board.slots[slot] == (old pinboard.board.slots)[slot])

  from = pinboard.board.slots[slot]?.pitch else return
  valleys = Landscape.of(pinboard.board, timbre.curve, slot).valleys()
  nearest = valleys.filter(at => (at - from) * direction > 0).min_by(at => (at - from).abs())
  var next = pinboard.board
  next.place(slot, nearest else (from + plain_hop * direction).clamp(pitch.lowest, pitch.highest))
  pinboard.set(next)
  if pinboard.board.slots[slot]?.pitch != from { piano.end_wait() }
  listener.touch(slot)
  @has_hopped = true
}
