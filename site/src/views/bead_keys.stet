// Which bead gets a key, and what it does with it. A key bubbles up from the focus through three
// handlers, and stops at the first that uses it.
//
//     Heard by            Applies when       Keys          They go to
//     the focused bead    no bead is held    all           that bead
//     the stage           a bead is held     all           the last taken of the held beads
//     the page            a bead is held     only Space    the last taken of the held beads
import ../rules/beads { Bead, Slot }
import ../rules/pitch
import ../state/grips
import ../state/ground
import ../state/line
import ../state/mixer
import ../state/piano
import ../state/pinboard
import ./bead
import ./geometry { down, on_ground }

const push_cents = 10

pub fn heard_by_bead(slot: Slot, event: KeyEvent) {
  if grips.last_held is none { press(slot, event) }
}

pub fn heard_by_stage(event: KeyEvent) { press_held(event) }

// The focus may have been moved off the stage since the bead was taken.
pub fn heard_by_page(event: KeyEvent) {
  if event.key == " " { press_held(event) }
}

fn press_held(event: KeyEvent) {
  slot = grips.last_held else return
  if press(slot, event) { bead.focus_on(slot) }

  // With Ctrl, Space pins nothing, but it would still press the button that has the focus.
  if event.key == " " { event.prevent_default() }
}

// Returns whether the key was one of a bead's.
fn press(slot: Slot, event: KeyEvent) -> ignorable Bool {
  // While a bead is held, no key reaches another.
  proved require grips.last_held is none or grips.last_held == slot
  claim before line.toggle_pin(_) { event.key == "Enter" or event.key == " " }
  claim before line.remove(_) { event.key == "Delete" or event.key == "Backspace" }
  claim before line.hop(hopping, _) {
    hopping == slot and event.key is "ArrowLeft" | "ArrowDown" | "ArrowRight" | "ArrowUp"
  }

  if event.ctrl or event.meta or event.alt { return false }
  match event.key {
    "ArrowLeft" | "ArrowDown" => move(slot, -1, event)
    "ArrowRight" | "ArrowUp" => move(slot, 1, event)
    "Enter" | " " => if not event.repeat { line.toggle_pin(slot) }
    "Delete" | "Backspace" => if not event.repeat { line.remove(slot) }
    else => return false
  }

  // If the key went on, the next bead that's held would get it too.
  event.stop_propagation()
  event.prevent_default()
  mixer.wake()
  true
}

fn move(slot: Slot, direction: Int, event: KeyEvent) {
  if pinboard.board.is_pinned(slot) {
    if not event.repeat { bead.say_pinned(slot) }
  } else if event.shift {
    push(slot, direction)
  } else {
    line.hop(slot, direction)
  }
}

// Takes hold of a bead, and moves the hand a little farther at each press.
fn push(slot: Slot, direction: Int) {
  if grips.held_by(:shift) != slot { grips.grab(:shift, slot) }
  some(Bead { pitch: at, hold: :held(hand) }) =
    pinboard.board.slots[slot] else panic("a bead that isn't pinned can be held")
  next = (hand + push_cents * direction).clamp(pitch.lowest, pitch.highest)
  grips.pull(:shift, next, down(on_ground(ground.relief, at).y) / 100.0)
  if next != hand { piano.end_wait() }
}
