// Each bead's partials in a row, with a line wherever two of them match or clash.
import ../rules/beads { Slot }
import ../rules/meetings { Kind, Rung }
import ../rules/pitch
import ../state/pinboard
import ../state/timbre

const width = 308.0
const height = 100.0

live rungs = meetings.rungs(pinboard.board, timbre.voice)
live all_meetings = meetings.among(@rungs)
live row_count = pinboard.board.slots.count(bead => bead is not none)

// The picture has room for the highest partial of a bead at the top of the line.
live top = pitch.highest + (timbre.voice.audible_partials().map(it => it.height).max() else 0)

fn x_of(rung: Rung) -> F64 {
  6.0 + (width - 12.0) * F64(rung.height - pitch.lowest) / F64(@top - pitch.lowest)
}

fn row_height() -> F64 { height / F64(max(@row_count, 1)) }

fn y_of(slot: Slot) -> F64 {
  (F64(pinboard.board.slots[..slot].count(bead => bead is not none)) + 0.5) * row_height()
}

fn count(kind: Kind) -> Int { @all_meetings.count(meeting => meeting.kind == kind) }

pub view Ladder() {
  <section class="panel" aria-labelledby="overtones">
    <header>
      <h2 id="overtones">"Where overtones meet"</h2>
      <span class="tally matched">"{count(:matched)} match"</span>
      <span class="tally clashing">"{count(:clashing)} clash"</span>
    </header>
    <svg
      viewBox="0 0 {width} {height}"
      role="img"
      aria-label="Each bead's overtones, from low to high"
    >
      for slot, found in pinboard.board.slots key slot {
        if found is not none {
          <line class="rail slot-{slot}" x1="0" x2={width} y1={y_of(slot)} y2={y_of(slot)}/>
        }
      }
      for index, meeting in @all_meetings key index {
        <line
          class="meeting {meeting.kind.name}"
          x1={x_of(meeting.one)}
          y1={y_of(meeting.one.slot)}
          x2={x_of(meeting.other)}
          y2={y_of(meeting.other.slot)}
        />
      }
      for index, rung in @rungs key index {
        <circle
          class="rung slot-{rung.slot}"
          cx={x_of(rung)}
          cy={y_of(rung.slot)}
          r={1.5 + F64(rung.level) * 0.035}
        />
      }
    </svg>
    <p>"Each row is a bead. Overtones that are close but don't match are what's rough."</p>
  </section>
}
