// A row with each bead's pitch and buttons, for those who'd rather not aim at the beads themselves.
import icons { Icon }
import ../rules/beads { Bead, Slot }
import ../rules/pitch
import ../state/line
import ./bead { name_of }

pub fn drop_anywhere() { _ = bead.drop(100 + Random.below(pitch.highest - 200)) }

pub view Tray() {
  <ul aria-label="Beads" tabindex="-1">
    for slot, found in line.board.slots key slot {
      if found is some(each) { <Chip slot={slot} each={each}/> }
    }
    if not line.is_full {
      <li>
        <button class="drop" on.click={drop_anywhere()}>
          <Icon name={icons.plus}/>"Drop a bead"
        </button>
      </li>
    }
  </ul>
}

view Chip(slot: Slot, each: Bead) {
  live name = name_of(slot)

  <li class="chip slot-{slot}" class.listener={line.listener == slot}>
    <div class="reading">
      <strong>{@name}</strong>
      <span>{pitch.note_name(each.pitch)}</span>
    </div>
    <button
      class="ghost icon small"
      aria-label="Pin {@name}"
      aria-pressed={each.hold == :pinned}
      data-tip={if each.hold == :pinned { "Unpin" } else { "Pin" }}
      on.click={line.toggle_pin(slot)}
    >
      <Icon name={icons.pin}/>
    </button>
    <button
      class="ghost icon small"
      aria-label="Remove {@name}"
      data-tip="Remove"
      on.click={line.remove(slot)}
    >
      <Icon name={icons.x}/>
    </button>
  </li>
}
