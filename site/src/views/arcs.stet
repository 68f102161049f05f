// An arc between each two beads. It's calm where they're in each other's valley, and jagged where
// they're rough.
import math { pi }
import ../rules/bonds { Bond }
import ../rules/pitch
import ../state/ground
import ../state/line
import ../state/pinboard
import ../state/timbre
import ./geometry { Point, across, down, on_ground }

pub view Arcs() {
  live all = bonds.among(pinboard.board, timbre.curve).filter(bond => bond.interval() > 0)

  <svg
    viewBox="0 0 {geometry.width} {geometry.height}"
    preserveAspectRatio="none"
    aria-hidden="true"
  >
    for bond in @all key bond.slots {
      <path
        class="bond"
        class.locked={bond.is_locked}
        class.faint={not is_in_focus(bond)}
        d={path_of(bond)}
      />
    }
  </svg>
  for bond in @all.filter(is_in_focus) key bond.slots {
    top = along(bond, 0.5)
    <span
      class="interval"
      class.locked={bond.is_locked}
      style.left="{across(top.x)}%"
      style.top="{down(top.y)}%"
    >
      {pitch.interval_name(bond.interval())}
    </span>
  }
}

// Fifteen labels would be too many, so only the listener's bonds get one.
fn is_in_focus(bond: Bond) -> Bool {
  line.listener == bond.slots.0 or line.listener == bond.slots.1
}

fn path_of(bond: Bond) -> Text {
  tooth = if bond.is_locked { 0 } else { (bond.harshness * 22.0).to_int_clamped(2, 22) }

  // The teeth stay about the same size, however long the arc is.
  segments = 24 + bond.interval() / 30 * 2
  var path = "M"
  for step in 0..=segments {
    point = along(bond, F64(step) / F64(segments))
    path.add(" {point.x},{if step % 2 == 0 { point.y + tooth } else { point.y - tooth }}")
  }

  path
}

// A point on the arc, from 0 at the lower bead to 1 at the higher. Wider intervals arch higher.
fn along(bond: Bond, share: F64) -> Point {
  (from, to) = (on_ground(ground.relief, bond.low), on_ground(ground.relief, bond.high))
  headroom = F64(from.y + to.y) / 2.0 - 170.0
  arch = min(F64(bond.interval()).sqrt() * 16.0, headroom) * (share * pi).sin()
  sideways = (1.0 - (share * pi).cos()) / 2.0
  Point {
    x: from.x + (F64(to.x - from.x) * sideways).round().to_int_clamped(),
    y: from.y + (F64(to.y - from.y) * sideways - arch).round().to_int_clamped(),
  }
}
