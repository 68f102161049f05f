// Beads, and how their roughness adds up.
import json { Json }
import ./pitch { Ground, Pitch, is_nearest_piano_key }
import ./roughness { Curve }

pub const slot_count = 6

// Each bead keeps one slot for as long as it's on the line, and gets its color from that.
pub type Slot = Int where 0 <= it < slot_count

// A held bead is being pulled toward the pitch that the hand is over.
pub type Hold = loose | held(hand: Pitch) | pinned
pub data Bead { pitch: Pitch, hold: Hold = :loose }
pub type Slots = [Bead?; 6]

pub Hold is Json
pub Bead is Json

type Count = Int where 0 <= it <= slot_count

// The roughness between a tone and whatever is in a slot.
spec fn against(curve: Curve, at: Ground, found: Bead?) -> Int {
  if found is some(bead) { curve.between(at, bead.pitch) } else { 0 }
}

// What `felt` has to come to: every bead counts once, except the listener.
pub spec fn sum_of_others(
  slots: Slots,
  curve: Curve,
  at: Ground,
  listener: Slot?,
  count: Count,
) -> Int {
  range_list(0, count)
    .sum(other => if listener == other { 0 } else { against(curve, at, slots[other]) })
}

// What `total` has to come to: every pair counts once, and no bead is paired with itself.
pub spec fn sum_of_pairs(slots: Slots, curve: Curve, count: Count) -> Int {
  range_list(0, count)
    .sum(second => range_list(0, second).sum(first => of_pair(curve, slots[first], slots[second])))
}

spec fn of_pair(curve: Curve, first: Bead?, second: Bead?) -> Int {
  (some(one), some(other)) = (first, second) else return 0
  curve.between(one.pitch, other.pitch)
}

// The roughness between a tone at this pitch and the beads in the first `count` slots, leaving out
// the listener.
pub fn felt(slots: Slots, curve: Curve, at: Ground, listener: Slot?, count: Count) -> Int {
  claim result == sum_of_others(slots, curve, at, listener, count)
  decreases count

  if count == 0 { return 0 }
  last = count - 1
  earlier = felt(slots, curve, at, listener, last)
  bead = slots[last] else return earlier
  if listener == last { earlier } else { earlier + curve.between(at, bead.pitch) }
}

// The roughness of every pair among the beads in the first `count` slots.
pub fn total(slots: Slots, curve: Curve, count: Count) -> Int {
  claim result == sum_of_pairs(slots, curve, count)
  decreases count

  if count == 0 { return 0 }
  last = count - 1
  earlier = total(slots, curve, last)
  bead = slots[last] else return earlier
  earlier + felt(slots, curve, bead.pitch, none, last)
}

pub spec fn changes_only(changed: Slot, before: Slots, after: Slots) -> Bool {
  every slot in 0..slot_count { slot == changed or after[slot] == before[slot] }
}

// Every bead that was pinned is still there, pinned at the same pitch.
pub spec fn keeps_pins(before: Slots, after: Slots) -> Bool {
  every slot in 0..slot_count {
    if before[slot]?.hold == Hold.pinned { after[slot] == before[slot] }
  }
}

// Every bead is still there, at the same pitch, and no other has appeared.
pub spec fn keeps_pitches(before: Slots, after: Slots) -> Bool {
  every slot in 0..slot_count { after[slot]?.pitch == before[slot]?.pitch }
}

// Each loose bead is on its nearest piano key, and is still loose. Nothing else has changed.
pub spec fn is_piano_tuning(before: Slots, after: Slots) -> Bool {
  every slot in 0..slot_count {
    if before[slot] is some(Bead { pitch: from, hold: :loose }) {
      after[slot] is some(Bead { pitch: to, hold: :loose }) and is_nearest_piano_key(to, from)
    } else {
      after[slot] == before[slot]
    }
  }
}

// Every bead is still there, no farther than this from where it was, and no other has appeared.
pub spec fn stays_within(cents: Int, before: Slots, after: Slots) -> Bool {
  every slot in 0..slot_count {
    match (before[slot], after[slot]) {
      (some(from), some(to)) => (to.pitch - from.pitch).abs() <= cents
      else => before[slot] == after[slot]
    }
  }
}

// When one bead moves, the total changes by just as much as what that bead feels. So a bead that
// goes down its own landscape takes the total down with it.
pub proof fn total_follows_felt(
  before: Slots,
  after: Slots,
  curve: Curve,
  moved: Slot,
  from: Pitch,
  to: Pitch,
  count: Count,
) {
  require changes_only(moved, before, after)
  require before[moved]?.pitch == from, after[moved]?.pitch == to
  claim total(after, curve, count) - total(before, curve, count)
    == if moved < count {
      felt(before, curve, to, moved, count) - felt(before, curve, from, moved, count)
    } else {
      0
    }

  if count == 0 { return }
  last = count - 1
  total_follows_felt(before, after, curve, moved, from, to, last)
  felt_after_move(before, after, curve, moved, from, to, to, last)
  if before[last] is some(bead) {
    felt_after_move(before, after, curve, moved, from, to, bead.pitch, last)
  }
}

// What a tone feels is what it feels from the bead that moved, and what it feels from the rest.
proof fn felt_after_move(
  before: Slots,
  after: Slots,
  curve: Curve,
  moved: Slot,
  from: Pitch,
  to: Pitch,
  at: Pitch,
  count: Count,
) {
  require changes_only(moved, before, after)
  require before[moved]?.pitch == from, after[moved]?.pitch == to

  spec rest = felt(before, curve, at, moved, count)
  claim felt(before, curve, at, none, count)
    == rest + if moved < count { curve.between(at, from) } else { 0 }
  claim felt(after, curve, at, none, count)
    == rest + if moved < count { curve.between(at, to) } else { 0 }

  if count > 0 {
    felt_after_move(before, after, curve, moved, from, to, at, count - 1)
  }
}
