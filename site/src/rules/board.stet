// The beads on the pitch line, and the only ways that they can move.
import ./beads { Bead, Hold, Slot, Slots, changes_only, keeps_pins, keeps_pitches, slot_count }
import ./pitch { Ground, Pitch }
import ./roughness { Curve }

// The farthest that a slope can keep a held bead from the hand, in cents.
pub const longest_tether = 80

// The climb, in roughness for each cent, that keeps a held bead half that far away.
const firm_climb = 30_000

// The slots are private to write, so the claims in this file cover every change to a bead.
pub type Board { pub readonly slots: Slots = [none; 6] }
  // This covers any method that's added later. app.stet says who may call these two.
  claim every method except [remove, toggle_pin] { keeps_pins(old @slots, @slots) }

pub fn Board.new() -> Board { Board {} }

// The board that had these beads, after a reload. No hand lasts through that.
pub fn Board.restored(saved: Slots) -> Board {
  claim keeps_pins(saved, result.slots) and keeps_pitches(saved, result.slots)
  claim every slot: Slot {
    if saved[slot] is some(bead) and bead.hold != :pinned { result.slots[slot]?.hold == Hold.loose }
  }

  var board = Board { slots: saved }
  for slot in 0..slot_count { board.release(slot) }
  board
}

pub fn Board.is_pinned(self, slot: Slot) -> Bool { @slots[slot]?.hold == Hold.pinned }

// Returns the new bead's slot, or none if the line is full.
pub fn Board.add(edit self, bead: Bead) -> Slot? {
  claim (result is none) == (every slot in 0..slot_count { old @slots[slot] is not none })
  claim if result is some(slot) {
    old @slots[slot] is none and @slots[slot] == bead and changes_only(slot, old @slots, @slots)
  } else {
    @slots == old @slots
  }

  for slot in 0..slot_count {
    if @slots[slot] is none {
      @slots[slot] = bead
      return slot
    }
  }

  none
}

pub fn Board.remove(edit self, slot: Slot) {
  claim @slots[slot] is none and changes_only(slot, old @slots, @slots)

  @slots[slot] = none
}

// Pins a bead where it is, even if it's being held, or else frees one that was pinned.
pub fn Board.toggle_pin(edit self, slot: Slot) {
  claim keeps_pitches(old @slots, @slots) and changes_only(slot, old @slots, @slots)
  claim if old @slots[slot] is some(bead) {
    @slots[slot]?.hold == if bead.hold == :pinned { Hold.loose } else { Hold.pinned }
  }

  if edit @slots[slot] is some(bead) {
    bead.hold = if bead.hold == :pinned { :loose } else { :pinned }
  }
}

// Takes hold of a bead, or moves the hand that holds it. A pinned bead can't be held.
pub fn Board.pull(edit self, slot: Slot, hand: Pitch) {
  claim keeps_pitches(old @slots, @slots) and changes_only(slot, old @slots, @slots)
  claim if old @slots[slot] is some(bead) and bead.hold != :pinned {
    @slots[slot]?.hold == Hold.held(hand)
  }

  if edit @slots[slot] is some(bead) and bead.hold != :pinned { bead.hold = :held(hand) }
}

// Lets go of a bead where it is, which may be short of the hand.
pub fn Board.release(edit self, slot: Slot) {
  claim keeps_pitches(old @slots, @slots) and changes_only(slot, old @slots, @slots)
  claim if old @slots[slot] is some(bead) and bead.hold != :pinned {
    @slots[slot]?.hold == Hold.loose
  }

  if edit @slots[slot] is some(bead) and bead.hold is :held(_) { bead.hold = :loose }
}

// Puts a bead straight down at another pitch, unless it's pinned.
pub fn Board.place(edit self, slot: Slot, at: Pitch) {
  claim changes_only(slot, old @slots, @slots)
  claim if old @slots[slot] is some(bead) and bead.hold != :pinned {
    @slots[slot] == Bead { pitch: at, hold: bead.hold }
  } else {
    @slots == old @slots
  }

  if edit @slots[slot] is some(bead) and bead.hold != :pinned { bead.pitch = at }
}

// Puts each loose bead on its nearest piano key. One that's pinned or held stays where it is.
pub fn Board.tune_to_piano(edit self) {
  claim beads.is_piano_tuning(old @slots, @slots)
  claim beads.stays_within(50, old @slots, @slots)

  for slot in 0..slot_count {
    if edit @slots[slot] is some(bead) and bead.hold == :loose {
      bead.pitch = pitch.nearest_piano_key(bead.pitch)
    }
  }
}

// Draws a held bead toward its hand, as if by a rubber band. It slides freely downhill, but the
// steeper a climb is, the farther the hand has to get ahead. That's the resistance that one feels.
pub fn Board.follow_hand(edit self, curve: Curve, slot: Slot) {
  claim changes_only(slot, old @slots, @slots)
  claim if old @slots[slot] is some(Bead { pitch: from, hold: :held(hand) }) {
    @slots[slot] is some(bead)
      and bead.hold == :held(hand)
      and min(from, hand) <= bead.pitch <= max(from, hand)
      and (hand - bead.pitch).abs() <= longest_tether
  } else {
    @slots == old @slots
  }

  // Only a climb can keep it from the hand.
  claim if @slots[slot] is some(Bead { pitch: stop, hold: :held(hand) }) and stop != hand {
    (old self).climb(curve, slot, stop, hand) > 0
  }

  // It resists: a hand that's near can't pull it up a firm climb.
  claim if old @slots[slot] is some(Bead { pitch: from, hold: :held(hand) }) {
    if (hand - from).abs() <= longest_tether / 2
        and (old self).climb(curve, slot, from, hand) >= firm_climb {
      @slots == old @slots
    }
  }

  some(Bead { pitch: from, hold: :held(hand) }) = @slots[slot] else return
  var at = from
  while at != hand {
    next = if hand > at { at + 1 } else { at - 1 }
    climb = @felt_at(curve, next, slot) - @felt_at(curve, at, slot)
    if (hand - at).abs() <= tether_for(climb) { break }
    at = next
  }

  @place(slot, at)
}

// How much rougher a bead would feel a cent nearer to the hand.
spec fn Board.climb(self, curve: Curve, slot: Slot, from: Pitch, hand: Pitch) -> Int {
  next: Pitch = if hand > from { from + 1 } else if hand < from { from - 1 } else { from }
  @felt_at(curve, next, slot) - @felt_at(curve, from, slot)
}

fn tether_for(climb: Int) -> Int {
  if climb <= 0 { 0 } else { longest_tether * climb / (climb + firm_climb) }
}

// The roughness of every pair of beads, added up.
pub fn Board.roughness(self, curve: Curve) -> Int {
  claim result == beads.sum_of_pairs(@slots, curve, slot_count)

  beads.total(@slots, curve, slot_count)
}

// The roughness between a tone at this pitch and every bead except the listener.
pub fn Board.felt_at(self, curve: Curve, at: Ground, listener: Slot?) -> Int {
  claim result == beads.sum_of_others(@slots, curve, at, listener, slot_count)

  beads.felt(@slots, curve, at, listener, slot_count)
}

// No loose bead could get smoother by moving a cent either way.
spec fn Board.is_at_rest(self, curve: Curve, slot: Slot) -> Bool {
  bead = @slots[slot] else return true
  bead.hold != :loose or every near: Pitch {
    if (near - bead.pitch).abs() <= 1 {
      @felt_at(curve, near, slot) >= @felt_at(curve, bead.pitch, slot)
    }
  }
}

// Only loose beads have changed. Each is still loose, and is within a cent of where it was.
spec fn has_rolled(before: Bead?, after: Bead?) -> Bool {
  (some(from), some(to)) = (before, after) else return before == after
  from == to or (from.hold == :loose and to.hold == :loose and (to.pitch - from.pitch).abs() == 1)
}

// One settling step, in which each loose bead in turn rolls a cent downhill if it can. If none can
// by itself, some may slide together. Returns whether anything moved.
pub fn Board.settle(edit self, curve: Curve) -> Bool {
  claim every slot: Slot { has_rolled(old @slots[slot], @slots[slot]) }
  claim @roughness(curve) <= old @roughness(curve)
  claim if result { @roughness(curve) < old @roughness(curve) }
  claim if not result {
    @slots == old @slots and every slot: Slot { @is_at_rest(curve, slot) }
  }

  var has_moved = false
  for slot in 0..slot_count {
    // Either the total has already fallen, or every bead so far was at rest.
    invariant if has_moved { @roughness(curve) < old @roughness(curve) }
    invariant if not has_moved {
      identical(self, old self) and every done in 0..slot { @is_at_rest(curve, done) }
    }

    if @roll(curve, slot) { has_moved = true }
  }

  has_moved or @slide_together(curve)
}

pub fn Board.can_settle(self, curve: Curve) -> Bool {
  claim result or every slot: Slot { @is_at_rest(curve, slot) }

  var trial = copy self
  trial.settle(curve)
}

// Beads that are locked in each other's valleys can't move one at a time, even on a slope. So this
// tries each group of them, with one bit of `group` for each slot.
fn Board.slide_together(edit self, curve: Curve) -> Bool {
  claim every slot: Slot { has_rolled(old @slots[slot], @slots[slot]) }
  claim if result { @roughness(curve) < old @roughness(curve) } else { identical(self, old self) }

  roughness = @roughness(curve)
  for group in 1..1 << slot_count {
    for direction in [-1, 1] {
      slid = @shifted(group, direction)
      if slid.roughness(curve) < roughness {
        @slots = slid.slots
        return true
      }
    }
  }

  false
}

fn Board.shifted(self, group: Int, direction: Int) -> Board {
  require direction.abs() == 1
  claim every slot: Slot { has_rolled(@slots[slot], result.slots[slot]) }

  var slots = @slots
  for slot in 0..slot_count {
    if (group >> slot) & 1 == 1 and @slots[slot] is some(Bead { pitch: at, hold: :loose }) {
      slots[slot] = Bead { pitch: (at + direction).clamp(pitch.lowest, pitch.highest) }
    }
  }

  Board { slots }
}

fn Board.roll(edit self, curve: Curve, slot: Slot) -> Bool {
  claim changes_only(slot, old @slots, @slots) and has_rolled(old @slots[slot], @slots[slot])
  claim if result { @roughness(curve) < old @roughness(curve) }
  claim if not result { identical(self, old self) and @is_at_rest(curve, slot) }

  bead = @slots[slot] else return false
  if bead.hold != :loose { return false }
  next = @downhill(curve, slot, bead.pitch) else return false
  @slots[slot] = Bead { pitch: next }
  proof beads.total_follows_felt(old @slots, @slots, curve, slot, bead.pitch, next, slot_count)
  true
}

// The smoother of the two neighboring pitches, if it's smoother than this one.
fn Board.downhill(self, curve: Curve, slot: Slot, from: Pitch) -> Pitch? {
  (below, above) = (max(from - 1, pitch.lowest), min(from + 1, pitch.highest))
  best = if @felt_at(curve, below, slot) < @felt_at(curve, above, slot) { below } else { above }
  if @felt_at(curve, best, slot) < @felt_at(curve, from, slot) { best } else { none }
}
