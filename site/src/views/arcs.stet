// An arc between each two beads. It's calm where they're in each other's valley, and jagged where
// they're rough.
import math { pi }
import ../rules/arc_labels { Area }
import ../rules/bonds { Bond }
import ../rules/pitch
import ../state/ground
import ../state/listener
import ../state/pinboard
import ../state/timbre
import ./bead
import ./geometry { Point, on_ground }
import ./label_room
import ./terrain

// An arc is cut into this many steps, and a label may sit between any two.
const arc_steps = 50

live room = label_room.measured

pub view Arcs() {
  live all = bonds.among(pinboard.board, timbre.curve).filter(bond => bond.interval() > 0)
  live labeled = @all.filter(is_in_focus)
  live places = place_labels(@labeled)

  <svg
    viewBox="0 0 {geometry.width} {geometry.height}"
    preserveAspectRatio="none"
    aria-hidden="true"
  >
    for bond in @all key bond.slots {
      <path
        class="bond"
        class.locked={bond.is_locked}
        class.faint={not is_in_focus(bond)}
        d={path_of(bond)}
      />
    }
  </svg>
  for index, bond in @labeled key bond.slots {
    spot = @places[index] else continue
    <span
      class="interval"
      class.locked={bond.is_locked}
      style.left="{spot.left + spot.width / 2}px"
      style.top="{spot.top + spot.height / 2}px"
    >
      {pitch.interval_name(bond.interval())}
    </span>
  }
  <span class="widest" aria-hidden="true" on.mount={label_room.keep_measuring()}></span>
}

fn place_labels(labeled: [Bond]) -> List<Area?> {
  within = Area { left: 0, top: 0, width: @room.width, height: @room.height - terrain.label_band }
  arc_labels.share_out(labeled.map(spots_along), within, @room.caption + bead_areas())
}

// A label would like the top of its arc, and then each spot farther down either side.
fn spots_along(bond: Bond) -> List<Area> {
  List.filled_by(arc_steps - 1, index => {
    step = if index % 2 == 0 { index / 2 } else { -(index + 1) / 2 }
    (x, y) = in_pixels(along(bond, 0.5 + F64(step) / F64(arc_steps)))
    Area.around(x, y, @room.widest_label.width, @room.widest_label.height)
  })
}

// The beads are drawn over the labels.
fn bead_areas() -> List<Area> {
  var areas = List<Area>()
  for slot, found in pinboard.board.slots {
    each = found else continue
    (x, y) = in_pixels(on_ground(ground.relief, each.pitch))
    areas.push(Area.around(x, y - bead.lift_of(slot, each), bead.widest_glass, bead.widest_glass))
  }

  areas
}

fn in_pixels(point: Point) -> (Int, Int) {
  (point.x * @room.width / geometry.width, point.y * @room.height / geometry.height)
}

// Fifteen labels would be too many, so only the listener's bonds get one.
fn is_in_focus(bond: Bond) -> Bool {
  listener.slot == bond.slots.0 or listener.slot == bond.slots.1
}

fn path_of(bond: Bond) -> Text {
  tooth = if bond.is_locked { 0 } else { (bond.harshness * 22.0).to_int_clamped(2, 22) }

  // The teeth stay about the same size, however long the arc is.
  segments = 24 + bond.interval() / 30 * 2
  var path = "M"
  for step in 0..=segments {
    point = along(bond, F64(step) / F64(segments))
    path.add(" {point.x},{if step % 2 == 0 { point.y + tooth } else { point.y - tooth }}")
  }

  path
}

// A point on the arc, from 0 at the lower bead to 1 at the higher. Wider intervals arch higher.
fn along(bond: Bond, share: F64) -> Point {
  (from, to) = (on_ground(ground.relief, bond.low), on_ground(ground.relief, bond.high))
  headroom = F64(from.y + to.y) / 2.0 - 170.0
  arch = min(F64(bond.interval()).sqrt() * 16.0, headroom) * (share * pi).sin()
  sideways = (1.0 - (share * pi).cos()) / 2.0
  Point {
    x: from.x + (F64(to.x - from.x) * sideways).round().to_int_clamped(),
    y: from.y + (F64(to.y - from.y) * sideways - arch).round().to_int_clamped(),
  }
}
