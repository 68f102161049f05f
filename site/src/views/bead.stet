// One bead, threaded on the ridge.
import icons { Icon }
import ../rules/beads { Bead, Slot }
import ../rules/pitch
import ../state/ground
import ./geometry { across, down, on_ground }

const names: List<Text> = ["Pearl", "Amber", "Sky", "Rose", "Lime", "Violet"]

pub fn name_of(slot: Slot) -> Text { names[slot] }

pub view OnRidge(slot: Slot, bead: Bead) {
  live point = on_ground(ground.relief, bead.pitch)

  <div
    class="bead slot-{slot}"
    class.pinned={bead.hold == :pinned}
    role="slider"
    tabindex="0"
    aria-label="{name_of(slot)} bead"
    aria-valuemin={pitch.lowest}
    aria-valuemax={pitch.highest}
    aria-valuenow={bead.pitch}
    aria-valuetext={pitch.note_name(bead.pitch)}
    aria-readonly={bead.hold == :pinned}
    style.left="{across(@point.x)}%"
    style.top="{down(@point.y)}%"
  >
    <span class="glass">
      if bead.hold == :pinned { <Icon name={icons.pin}/> }
    </span>
  </div>
}
