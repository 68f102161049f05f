// How each two beads get on, leaving the others aside.
import ./beads { Slot, slot_count }
import ./board { Board }
import ./pitch { Pitch }
import ./roughness { Curve }

pub data Bond {
  slots: (Slot, Slot),
  low: Pitch,
  high: Pitch,

  // Whether the interval is at the bottom of a dip in the voice's curve.
  is_locked: Bool,

  // The interval's roughness, as a share of the roughest that the voice has.
  harshness: F64,
}

pub fn Bond.interval(self) -> Int { @high - @low }

pub fn among(board: Board, curve: Curve) -> List<Bond> {
  roughest = F64(max(curve.roughest(), 1))
  var bonds = List<Bond>()
  for second in 0..slot_count {
    for first in 0..second {
      (some(one), some(other)) = (board.slots[first], board.slots[second]) else continue
      bonds.push(Bond {
        slots: (first, second),
        low: min(one.pitch, other.pitch),
        high: max(one.pitch, other.pitch),
        is_locked: curve.dips_between(one.pitch, other.pitch),
        harshness: F64(curve.between(one.pitch, other.pitch)) / roughest,
      })
    }
  }

  bonds
}
