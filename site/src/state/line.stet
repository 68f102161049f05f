// The beads on the pitch line, and the time in which they roll. Each function here that changes the
// board says what becomes of every bead.
import ../rules/beads { Bead, Hold, Slot, changes_only, keeps_pins, keeps_pitches }
import ../rules/board { Board, longest_tether }
import ../rules/landscape { Landscape }
import ../rules/pitch { Pitch }
import ./frames
import ./pinboard
import ./timbre

// Speeds are in settling steps a second. Rolling starts slowly, so that the beating can be heard to
// slow down.
const starting_speed = 30.0
const acceleration = 500.0
const top_speed = 900.0

// An arrow key moves a bead this far if there's no valley in that direction.
const plain_hop = 100

// How long the beads stay on the piano's keys, so that they can be heard to beat.
const piano_wait = 2s

// A mouse, a finger or the arrow keys, on a bead.
pub data Grip {
  slot: Slot,

  // Where the bead and the pointer were when it was caught, which needn't be by its middle.
  from: Pitch,
  client_x: F64,

  // How far down the stage the hand is, from 0 to 1.
  height: F64? = none,
}

var last_touched = last_loose(pinboard.board)
pub var has_been_moved = false

// After a piano tuning, no bead moves by itself until the wait is over.
var is_waiting = false
var tunings = 0

// By the pointer's id, since each finger can hold a bead. They're in the order they were taken.
pub var grips = Map<Int, Grip>()

// The last taken of the beads that are held. A pointer on a pinned bead doesn't hold it.
pub live last_held =
  @grips.values().last_where(grip => not pinboard.board.is_pinned(grip.slot))?.slot

// A bead that was held with no pointer on it would never roll again.
tested claim every slot, found in pinboard.board.slots {
  fingers = @grips.count((_, grip) => grip.slot == slot)
  match found?.hold {
    some(:held(_)) => fingers == 1
    some(:pinned) => fingers <= 1
    else => fingers == 0
  }
}

// The landscape is the one that this bead feels. A pinned bead feels nothing, so while there's no
// listener it's the one that a new bead would feel.
pub live listener = if @last_touched is some(slot) and not pinboard.board.is_pinned(slot) {
  some(slot)
} else {
  none
}

pub live landscape = Landscape.of(pinboard.board, timbre.curve, @listener)

pub live is_rolling = not @is_waiting and pinboard.board.can_settle(timbre.curve)
pub live is_empty = pinboard.board.slots.all(bead => bead is none)
pub live is_full = pinboard.board.slots.all(bead => bead is not none)

fn last_loose(first: Board) -> Slot? {
  Slot.of(try first.slots.find_last_where(bead => bead?.hold == Hold.loose))
}

// Returns none if the line is full.
pub fn drop(at: Pitch) -> Slot? {
  claim keeps_pins(old pinboard.board.slots, pinboard.board.slots)
  claim if result is some(slot) {
    (old pinboard.board.slots)[slot] is none
      and pinboard.board.slots[slot] == Bead { pitch: at }
      and changes_only(slot, old pinboard.board.slots, pinboard.board.slots)
  } else {
    pinboard.board.slots == old pinboard.board.slots
      and every bead in pinboard.board.slots { bead is not none }
  }

  claim @is_waiting == (old @is_waiting and result is none)

  var next = pinboard.board
  slot = try next.add(Bead { pitch: at })
  pinboard.set(next)
  end_wait()
  @last_touched = slot
  slot
}

pub fn touch(slot: Slot) {
  claim pinboard.board.slots == old pinboard.board.slots

  if not pinboard.board.is_pinned(slot) { @last_touched = slot }
}

pub fn remove(slot: Slot) {
  claim pinboard.board.slots[slot] is none
    and changes_only(slot, old pinboard.board.slots, pinboard.board.slots)

  let_go_of(slot)
  pinboard.remove(slot)
  if @last_touched == slot { @last_touched = none }
}

pub fn toggle_pin(slot: Slot) {
  claim keeps_pitches(old pinboard.board.slots, pinboard.board.slots)
  claim changes_only(slot, old pinboard.board.slots, pinboard.board.slots)
  claim if pinboard.board.slots[slot] is not none {
    pinboard.board.is_pinned(slot) != old pinboard.board.is_pinned(slot)
  }

  let_go_of(slot)
  pinboard.toggle_pin(slot)
  touch(slot)
}

// Moves a bead to the next valley above it, or below it if the direction is -1.
pub fn hop(slot: Slot, direction: Int) {
  claim keeps_pins(old pinboard.board.slots, pinboard.board.slots)
  claim changes_only(slot, old pinboard.board.slots, pinboard.board.slots)
  claim @is_waiting
    == (old @is_waiting and pinboard.board.slots[slot] == (old pinboard.board.slots)[slot])

  from = pinboard.board.slots[slot]?.pitch else return
  valleys = Landscape.of(pinboard.board, timbre.curve, slot).valleys()
  nearest = valleys.filter(at => (at - from) * direction > 0).min_by(at => (at - from).abs())
  var next = pinboard.board
  next.place(slot, nearest else (from + plain_hop * direction).clamp(pitch.lowest, pitch.highest))
  pinboard.set(next)
  if pinboard.board.slots[slot]?.pitch != from { end_wait() }
  touch(slot)
  @has_been_moved = true
}

pub fn tune_to_piano() {
  claim beads.is_piano_tuning(old pinboard.board.slots, pinboard.board.slots)
  claim beads.stays_within(50, old pinboard.board.slots, pinboard.board.slots)
  claim @is_waiting

  var next = pinboard.board
  next.tune_to_piano()
  pinboard.set(next)
  @is_waiting = true
  @tunings += 1
}

pub fn end_wait() { @is_waiting = false }

// A second pointer on the same bead takes it over.
pub fn grab(pointer: Int, slot: Slot, client_x: F64) {
  claim keeps_pins(old pinboard.board.slots, pinboard.board.slots)
  claim keeps_pitches(old pinboard.board.slots, pinboard.board.slots)
  claim @is_waiting == (old @is_waiting and pinboard.board.slots[slot]?.hold is not some(:held(_)))

  at = pinboard.board.slots[slot]?.pitch else return
  let_go(pointer)
  let_go_of(slot)
  @grips[pointer] = Grip { slot, from: at, client_x }
  var next = pinboard.board
  next.pull(slot, at)
  pinboard.set(next)
  if not pinboard.board.is_pinned(slot) { end_wait() }
  touch(slot)
}

pub fn pull(pointer: Int, hand: Pitch, height: F64) {
  claim keeps_pins(old pinboard.board.slots, pinboard.board.slots)
  claim if old @grips.get(pointer)?.slot is some(slot) {
    changes_only(slot, old pinboard.board.slots, pinboard.board.slots)
      and if pinboard.board.slots[slot] is some(bead) {
        bead.hold == :pinned or (hand - bead.pitch).abs() <= longest_tether
      }
  } else {
    pinboard.board.slots == old pinboard.board.slots
  }

  grip = @grips.get(pointer) else return
  slot = grip.slot
  @grips[pointer] = Grip { ..grip, height }
  var next = pinboard.board
  next.pull(slot, hand)
  next.follow_hand(timbre.curve, slot)
  pinboard.set(next)
  if not pinboard.board.is_pinned(slot) { @has_been_moved = true }
}

pub fn let_go(pointer: Int) {
  claim keeps_pins(old pinboard.board.slots, pinboard.board.slots)
  claim keeps_pitches(old pinboard.board.slots, pinboard.board.slots)
  claim if old @grips.get(pointer)?.slot is some(slot) {
    pinboard.board.slots[slot]?.hold is not some(:held(_))
  }

  slot = @grips.get(pointer)?.slot else return
  @grips.retain((other, _) => other != pointer)
  release(slot)
}

fn let_go_of(slot: Slot) {
  claim keeps_pins(old pinboard.board.slots, pinboard.board.slots)
  claim keeps_pitches(old pinboard.board.slots, pinboard.board.slots)

  @grips.retain((_, grip) => grip.slot != slot)
  release(slot)
}

fn release(slot: Slot) {
  var next = pinboard.board
  next.release(slot)
  pinboard.set(next)
}

// Takes one settling step, in the voice that's heard and that the meter reads.
fn settle() {
  claim keeps_pins(old pinboard.board.slots, pinboard.board.slots)
  claim pinboard.board.roughness(timbre.curve) <= old pinboard.board.roughness(timbre.curve)

  var next = pinboard.board
  _ = next.settle(timbre.curve)
  pinboard.set(next)
}

// The slope under a held bead changes as the others roll.
fn follow_hands() {
  claim every slot: Slot {
    (old pinboard.board.slots)[slot]?.hold is some(:held(_))
      or pinboard.board.slots[slot] == (old pinboard.board.slots)[slot]
  }

  var next = pinboard.board
  for _, grip in @grips { next.follow_hand(timbre.curve, grip.slot) }
  pinboard.set(next)
}

// A button that's released over another window may never be reported.
task let_go_on_leaving {
  loop {
    await Window.wait_for(["blur"])
    for pointer in @grips.keys() { let_go(pointer) }
  }
}

task time_the_wait {
  run while @is_waiting
  restart on @tunings

  await sleep(piano_wait)
  end_wait()
}

task roll {
  run while not @is_waiting and (@is_rolling or not @grips.is_empty())
  restart on @grips.size

  var stopwatch = await frames.Stopwatch.start()
  var speed = starting_speed, steps_due = 0.0
  loop {
    seconds = await stopwatch.tick()
    speed = min(speed + acceleration * seconds, top_speed)
    steps_due += speed * seconds
    while steps_due >= 1.0 {
      settle()
      steps_due -= 1.0
    }

    follow_hands()
  }
}
