// Where the partials of different beads meet, which is the reason for every hill and valley.
import ./beads { Slot }
import ./board { Board }
import ./pitch
import ./roughness
import ./voice { Level, Voice }

// Partials that are within this many cents beat too slowly to be rough.
const matching_cents = 2

// One partial of one bead. Its height is in cents above middle C.
pub data Rung { slot: Slot, height: Int, level: Level }

pub type Kind = matched | clashing
pub data Meeting { one: Rung, other: Rung, kind: Kind }

pub fn rungs(board: Board, voice: Voice) -> List<Rung> {
  var all = List<Rung>()
  for slot, found in board.slots {
    bead = found else continue
    for partial in voice.audible_partials() {
      all.push(Rung { slot, height: bead.pitch + partial.height, level: partial.level })
    }
  }

  all
}

pub fn among(all: [Rung]) -> List<Meeting> {
  var meetings = List<Meeting>()
  for index, other in all {
    for one in all[..index] {
      if one.slot != other.slot and kind_of(one, other) is some(kind) {
        meetings.push(Meeting { one, other, kind })
      }
    }
  }

  meetings
}

fn kind_of(one: Rung, other: Rung) -> Kind? {
  if (one.height - other.height).abs() <= matching_cents { return :matched }
  if roughness.are_close(pitch.hertz(one.height), pitch.hertz(other.height)) {
    :clashing
  } else {
    none
  }
}
