// A row with each bead's pitch and buttons, for those who'd rather not aim at the beads themselves.
import icons { Icon }
import ../rules/beads { Bead, Hold, Slot }
import ../rules/pitch
import ../state/choice
import ../state/grips
import ../state/line
import ../state/listener
import ../state/mixer
import ../state/piano
import ../state/pinboard
import ./bead { name_of }
import ./second_finger

// A bead that lands this near to another might just roll in with it, which makes no new note.
const elbow_room = 130

// Six beads can't crowd the whole line, so there's always an open spot.
pub fn drop_anywhere() {
  open = List.filled_by(pitch.span + 1, step => pitch.lowest + step).filter(is_open)
  _ = bead.drop(open[Random.below(open.size)])
}

fn is_open(at: Int) -> Bool {
  not pinboard.board.slots.any(
    found => found is some(each) and (each.pitch - at).abs() < elbow_room
  )
}

pub view Tray() {
  <ul aria-label="Beads" tabindex="-1">
    for slot, found in pinboard.board.slots key slot {
      if found is some(each) { <Chip slot={slot} each={each}/> }
    }
    if not line.is_full {
      <li>
        <button class="drop" on.click={drop_anywhere()}>
          <Icon name={icons.plus}/>"Drop a bead"
        </button>
      </li>
    }
    <li><PianoButton/></li>
  </ul>
}

view PianoButton() {
  // It changes no scale, nor the choice of one. app.stet keeps it from the voice.
  claim never uses Storage.set
  claim never uses choice.choose

  fn press() {
    piano.tune()
    mixer.wake()
  }

  <button
    class="piano"
    disabled={line.is_empty}
    on.click={press()}
    on.pointerdown={if second_finger.tunes_on_landing(event) { press() }}
    // Shift only holds a bead for as long as that has the focus.
    on.mousedown={if not grips.all.is_empty() { event.prevent_default() }}
  >
    <Icon name={icons.piano}/>"Piano tuning"
  </button>
}

view Chip(slot: Slot, each: Bead) {
  claim before line.toggle_pin(toggled) { toggled == slot }
  claim before line.remove(removed) { removed == slot }

  <li class="chip slot-{slot}" class.listener={listener.slot == slot}>
    <div class="reading">
      <strong>{name_of(slot)}</strong>
      <span>{pitch.note_name(each.pitch)}</span>
    </div>
    <PinButton slot={slot} hold={each.hold}/>
    <RemoveButton slot={slot}/>
  </li>
}

// Each button is a view of its own, so that the claims in app.stet can name it.
view PinButton(slot: Slot, hold: Hold) {
  is_pinned = hold == :pinned

  <button
    class="ghost icon small"
    aria-label="Pin {name_of(slot)}"
    aria-pressed={is_pinned}
    data-tip={if is_pinned { "Unpin" } else { "Pin" }}
    on.pointerdown={if second_finger.pins_on_landing(slot, hold, event) { line.toggle_pin(slot) }}
    on.click={if second_finger.pin_click_counts(slot, event) { line.toggle_pin(slot) }}
  >
    <Icon name={icons.pin}/>
  </button>
}

view RemoveButton(slot: Slot) {
  <button
    class="ghost icon small"
    aria-label="Remove {name_of(slot)}"
    data-tip="Remove"
    on.click={line.remove(slot)}
  >
    <Icon name={icons.x}/>
  </button>
}
