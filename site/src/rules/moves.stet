// What each move may do to the beads. The functions in state/ that make the moves claim these.
import ./beads { Bead, Hold, Slot, Slots, changes_only, keeps_pins, keeps_pitches }
import ./board { longest_tether }
import ./pitch { Pitch }

// A loose bead takes an empty slot, unless they're all full.
pub spec fn is_drop(before: Slots, after: Slots, at: Pitch, taken: Slot?) -> Bool {
  keeps_pins(before, after)
    and if taken is some(slot) {
      before[slot] is none
        and after[slot] == Bead { pitch: at }
        and changes_only(slot, before, after)
    } else {
      after == before and every bead in after { bead is not none }
    }
}

pub spec fn is_removal(before: Slots, after: Slots, slot: Slot) -> Bool {
  after[slot] is none and changes_only(slot, before, after)
}

pub spec fn is_pin_toggle(before: Slots, after: Slots, slot: Slot) -> Bool {
  keeps_pitches(before, after)
    and changes_only(slot, before, after)
    and if after[slot] is not none {
      (after[slot]?.hold == Hold.pinned) != (before[slot]?.hold == Hold.pinned)
    }
}

pub spec fn shifts_only(before: Slots, after: Slots, slot: Slot) -> Bool {
  keeps_pins(before, after) and changes_only(slot, before, after)
}

// Beads may be taken or let go, but that's all.
pub spec fn shifts_nothing(before: Slots, after: Slots) -> Bool {
  keeps_pins(before, after) and keeps_pitches(before, after)
}

// The bead that's gripped, if any, ends up near the hand, unless it's pinned.
pub spec fn is_pull(before: Slots, after: Slots, gripped: Slot?, hand: Pitch) -> Bool {
  slot = gripped else return after == before
  shifts_only(before, after, slot)
    and if after[slot] is some(bead) {
      bead.hold == :pinned or (hand - bead.pitch).abs() <= longest_tether
    }
}

pub spec fn changes_only_held(before: Slots, after: Slots) -> Bool {
  every slot: Slot {
    before[slot]?.hold is some(:held(_)) or after[slot] == before[slot]
  }
}
