// The roughness that one tone would meet at each pitch, and the valleys in it.
import ./beads { Slot }
import ./board { Board }
import ./pitch { Ground, Pitch }
import ./roughness { Curve }

const ground_start = pitch.lowest - pitch.margin
const ground_end = pitch.highest + pitch.margin
const ground_size = ground_end - ground_start + 1

pub type Landscape {
  heights: List<Int>,

  // Intervals are named from here. It's the lowest of the beads that shape the landscape.
  pub readonly root: Pitch,
}
  claim @heights.size == ground_size

// What the listener feels from the other beads. With no listener, it's what a new bead would feel.
pub fn Landscape.of(board: Board, curve: Curve, listener: Slot?) -> Landscape {
  claim every at: Ground { result.height(at) == board.felt_at(curve, at, listener) }
  claim is_root(result.root, board, listener)

  Landscape {
    heights: List.filled_by(
      ground_size,
      step => board.felt_at(curve, ground_start + step, listener),
    ),
    root: root_of(board, listener),
  }
}

// When one bead moves, the total changes by just the difference in the height of its landscape.
pub proof fn agrees_with_total(
  before: Board,
  after: Board,
  curve: Curve,
  moved: Slot,
  from: Pitch,
  to: Pitch,
) {
  require beads.changes_only(moved, before.slots, after.slots)
  require before.slots[moved]?.pitch == from, after.slots[moved]?.pitch == to

  spec landscape = Landscape.of(before, curve, moved)
  claim after.roughness(curve) - before.roughness(curve)
    == landscape.height(to) - landscape.height(from)

  beads.total_follows_felt(before.slots, after.slots, curve, moved, from, to, beads.slot_count)
}

// The pitch of the lowest bead besides the listener, or middle C if there's no such bead.
spec fn is_root(root: Pitch, board: Board, listener: Slot?) -> Bool {
  if every slot: Slot { slot == listener or board.slots[slot] is none } { return root == 0 }
  (any slot: Slot { slot != listener and board.slots[slot]?.pitch == root }) and every slot: Slot {
    if slot != listener and board.slots[slot] is some(bead) { root <= bead.pitch }
  }
}

fn root_of(board: Board, listener: Slot?) -> Pitch {
  var shaping = List<Pitch>()
  for slot, found in board.slots {
    if found is some(bead) and slot != listener { shaping.push(bead.pitch) }
  }

  shaping.min() else 0
}

pub fn Landscape.height(self, at: Ground) -> Int { @heights[at - ground_start] }

// Each height on the line as a share of the way from the lowest to the highest, for drawing.
pub fn Landscape.relief(self) -> List<F64> {
  on_line = @heights[pitch.margin..=pitch.margin + pitch.span]
  (low, high) = (on_line.min() else 0, on_line.max() else 0)
  on_line.map(height => F64(height - low) / F64(max(high - low, 1)))
}

// The ground falls to a valley, and rises after it, either of which may be past an end of the line.
// If its floor is flat, only the first pitch of that counts.
pub spec fn Landscape.has_valley_at(self, at: Pitch) -> Bool {
  @height(at - 1) > @height(at) and any rise in at + 1..ground_end + 1 {
    @height(rise) > @height(at) and every flat in at..rise { @height(flat) == @height(at) }
  }
}

pub fn Landscape.is_valley(self, at: Pitch) -> Bool {
  claim result == @has_valley_at(at)

  if @height(at - 1) <= @height(at) { return false }
  for next in at + 1..=ground_end {
    if @height(next) != @height(at) { return @height(next) > @height(at) }
  }

  false
}

// Every valley, from left to right.
pub fn Landscape.valleys(self) -> List<Pitch> {
  claim every at: Pitch { result.has(at) == @has_valley_at(at) }

  var found = List<Pitch>()
  for at in pitch.lowest..=pitch.highest {
    invariant every seen: Pitch { found.has(seen) == (seen < at and @has_valley_at(seen)) }

    if @is_valley(at) { found.push(at) }
  }

  found
}

// How far water would rise in a valley before it spilled over into a lower one, or off the ground.
pub fn Landscape.depth(self, valley: Pitch) -> Int {
  min(@rim(valley, -1), @rim(valley, 1)) - @height(valley)
}

fn Landscape.rim(self, valley: Pitch, direction: Int) -> Int {
  var at: Ground = valley, rim = @height(valley)
  while Ground.of(at + direction) is some(next) and @height(next) >= @height(valley) {
    rim = max(rim, @height(next))
    at = next
  }

  rim
}
