// The hills, the labels on their valleys, and the ruler of piano notes below them.
import ../rules/pitch
import ../rules/scale
import ../rules/valley_labels
import ../state/ground
import ../state/listener
import ./geometry { across, down, on_ground, x_of }

const strata = 7

// How many pixels at the foot of the stage are for the valleys' labels, which hang there on a
// phone.
pub const label_band = 54

pub view Hills() {
  live ridge = geometry.ridge(ground.relief)

  <svg
    viewBox="0 0 {geometry.width} {geometry.height}"
    preserveAspectRatio="none"
    aria-hidden="true"
  >
    <defs>
      <linearGradient id="heat" gradientUnits="userSpaceOnUse" x1="0" y1="300" x2="0" y2="1000">
        <stop offset="0" stop-color="#ff6b57"/>
        <stop offset="0.3" stop-color="#c2489a"/>
        <stop offset="0.55" stop-color="#5560d8"/>
        <stop offset="0.8" stop-color="#2fb9b4"/>
      </linearGradient>
    </defs>
    for at in pitch.lowest + 100..pitch.highest by 100 {
      <line class="semitone" x1={x_of(at)} x2={x_of(at)} y1="0" y2={geometry.height}/>
    }
    <path class="earth" d="{@ridge} V{geometry.height} H0 Z" fill="url(#heat)"/>
    for layer in 1..=strata {
      // Each layer is the ridge again, flattened a little more toward the bottom edge.
      <path
        class="stratum"
        d={@ridge}
        stroke="url(#heat)"
        transform="translate(0 {layer * 100}) scale(1 {F64(10 - layer) / 10.0})"
      />
    }
    <path class="ridge" d={@ridge}/>
  </svg>
}

pub view Valleys() {
  live valleys = scale.playable_valleys(listener.landscape)
  live places = valley_labels.spread(@valleys)

  <ol aria-label="Valleys" style.--label-band="{label_band}px">
    for index, at in @valleys key index {
      floor = on_ground(ground.relief, at)
      <li
        class="valley"
        style.--across={across(floor.x)}
        style.--nudge={@places[index] - at}
        style.left="{across(floor.x)}%"
        style.top="{down(floor.y)}%"
      >
        <span>{pitch.interval_name(at - listener.landscape.root)}</span>
      </li>
    }
  </ol>
}

pub view Ruler() {
  <div class="ruler" aria-hidden="true">
    for at in [-100, 0, 200, 400, 500, 700, 900, 1100, 1200, 1400] {
      <span style.left="{across(x_of(at))}%">{pitch.note_name(at)}</span>
    }
  </div>
}
