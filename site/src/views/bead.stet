// One bead, threaded on the ridge.
import browser
import icons { Icon }
import widgets/toasts
import ../rules/beads { Bead, Slot }
import ../rules/pitch { Pitch }
import ../state/clicks
import ../state/grips
import ../state/ground
import ../state/line
import ../state/listener
import ../state/mixer
import ../state/pinboard
import ./bead_keys
import ./geometry { across, down, on_ground }

const names: List<Text> = ["Pearl", "Amber", "Sky", "Rose", "Lime", "Violet"]

// bead.css is given these sizes, which are in pixels. A held bead's glass swells.
const pile_step = 26
const glass_size = 28
const swollen_percent = 115
pub const widest_glass = glass_size * swollen_percent / 100

pub fn name_of(slot: Slot) -> Text { names[slot] }

// Drops a bead and gives it the focus, or else says why it can't.
pub fn drop(at: Pitch) -> Slot? {
  slot = line.drop(at) else {
    toasts.show("The line holds {beads.slot_count} beads. Remove one to drop another.")
    return none
  }

  mixer.wake()
  Window.focus("bead-{slot}")
  slot
}

pub fn say_pinned(slot: Slot) {
  toasts.show("{name_of(slot)} is pinned. Unpin it to move it.")
}

// The focus follows the hand, unless that would take another bead from Shift. Scrolling to the bead
// would move it from under the finger.
pub fn focus_on(slot: Slot) {
  if grips.held_by(:shift) is some(other) and other != slot { return }
  if document.get_element_by_id("bead-{slot}") is some(bead) { bead.focus(prevent_scroll: true) }
}

// Beads in unison are piled up so that each can be seen and caught, with the pinned ones beneath.
// This is how many pixels above the ground that puts one.
pub fn lift_of(slot: Slot, bead: Bead) -> Int {
  var count = 0
  for other_slot, found in pinboard.board.slots {
    if found is some(other)
        and other.pitch == bead.pitch
        and (other.hold != :pinned, other_slot) < (bead.hold != :pinned, slot) {
      count += 1
    }
  }

  count * pile_step
}

// A bead shudders while it's out of its valley, and more so the higher it is.
fn shudder_of(slot: Slot, bead: Bead) -> F64 {
  is_restless = listener.slot == slot and not listener.landscape.is_valley(bead.pitch)
  if is_restless { (ground.relief[geometry.x_of(bead.pitch)] * 2.5).round_to(1) } else { 0.0 }
}

pub view OnRidge(slot: Slot, bead: Bead) {
  claim before line.toggle_pin(toggled) { toggled == slot }
  claim before line.remove(removed) { removed == slot }

  live point = on_ground(ground.relief, bead.pitch)
  live shudder = shudder_of(slot, bead)

  // A press brings up this bead's own landscape, and the bead rides away with the ground. So for a
  // moment it can still be caught at the height where it was, or a double click would miss it.
  var pressed_y: Int? = none

  action linger() {
    restart if running

    @pressed_y = @pressed_y else @point.y
    await sleep(clicks.double_click_time)
    @pressed_y = none
  }

  fn grab(event: PointerEvent) {
    if event.button != 0 { return }
    linger()
    grips.grab(:pointer(event.id), slot, event.client_x)

    // A browser gives the focus to what a mouse presses, but not to what a finger drags.
    if event.touch { focus_on(slot) }
  }

  <div
    class="bead slot-{slot}"
    class.pinned={bead.hold == :pinned}
    class.held={bead.hold is :held(_)}
    class.listener={listener.slot == slot}
    class.restless={@shudder > 0.0}
    class.humming={mixer.is_humming}
    id="bead-{slot}"
    role="slider"
    tabindex="0"
    aria-label="{name_of(slot)} bead"
    aria-valuemin={pitch.lowest}
    aria-valuemax={pitch.highest}
    aria-valuenow={bead.pitch}
    aria-valuetext={pitch.note_name(bead.pitch)}
    aria-readonly={bead.hold == :pinned}
    style.left="{across(@point.x)}%"
    style.top="{down(@point.y)}%"
    style.--lift="{lift_of(slot, bead)}px"
    style.--shudder="{@shudder}px"
    on.pointerdown={grab(event)}
    // An element with both handlers captures the pointer as it's pressed, so a click reaches the
    // bead even if that has ridden away by then. The moves bubble up to the stage, which drags it.
    on.pointermove={}
    on.dblclick={if not clicks.began_on_empty_spot { line.toggle_pin(slot) }}
    on.focus={listener.touch(slot)}
    on.keydown={bead_keys.heard_by_bead(slot, event)}
    on.keyup={if not event.shift { grips.let_go(:shift) }}
    on.blur={if grips.held_by(:shift) == slot { grips.let_go(:shift) }}
  >
    if @pressed_y is some(y) {
      <span class="footprint" style.top="{down(y - @point.y)}cqh"></span>
    }
    <span class="glass" style.--size="{glass_size}px" style.--swollen="{swollen_percent}%">
      if bead.hold == :pinned { <Icon name={icons.pin}/> }
    </span>
  </div>
}

// The rubber band between a held bead and its hand.
pub view Tether(grip: grips.Grip) {
  some(Bead { pitch: at, hold: :held(hand) }) = pinboard.board.slots[grip.slot] else return
  height = grip.height else return
  point = on_ground(ground.relief, at)

  <svg class="tether slot-{grip.slot}" aria-hidden="true">
    (x, y) = (across(geometry.x_of(hand)), height * 100.0)
    <line x1="{across(point.x)}%" y1="{down(point.y)}%" x2="{x}%" y2="{y}%"/>
    <circle cx="{x}%" cy="{y}%" r="5"/>
  </svg>
}
