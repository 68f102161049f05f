// A browser may send no click for a finger's tap while another finger is down. So the three buttons
// that are pressed in the middle of playing each ask here whether a pointer's event stands in for
// the click. They differ in what's being held, in when they act, and in whether twice would matter.
import ../rules/beads { Hold, Slot }
import ../state/grips
import ../state/keys

var just_pinned: Slot? = none

// A pin button acts as the finger lands, before its bead can be let go and roll off the hill.
pub fn pins_on_landing(slot: Slot, hold: Hold, event: PointerEvent) -> Bool {
  @just_pinned = if event.touch and hold is :held(_) { slot } else { none }
  @just_pinned == slot
}

// A second toggle would undo the first, so a click is passed over if it does follow that landing.
pub fn pin_click_counts(slot: Slot, event: PointerEvent) -> Bool {
  is_from_keyboard = event.click_count == 0
  @just_pinned.take() != slot or is_from_keyboard
}

// Piano tuning acts as the finger lands, while the bead or the key is still held. If a click
// follows, twice is as good as once.
pub fn tunes_on_landing(event: PointerEvent) -> Bool {
  event.touch and (not grips.all.is_empty() or keys.is_pointed_at)
}

// A scale's button is for moving a held key to another scale. It waits for the finger to lift,
// since one that lands on the shelf may be about to scroll it. Here too, twice is as good as once.
pub fn chooses_on_lifting(event: PointerEvent) -> Bool { event.touch and keys.is_pointed_at }
