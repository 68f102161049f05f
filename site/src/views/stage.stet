// The pitch line, with its landscape and its beads.
import ../state/line
import ./bead
import ./terrain

pub view Stage() {
  <section class="panel frame" aria-label="Pitch line">
    <div class="stage slot-{line.listener else -1}">
      <terrain.Hills/>
      <terrain.Valleys/>
      for slot, found in line.board.slots key slot {
        if found is some(each) { <bead.OnRidge slot={slot} bead={each}/> }
      }
    </div>
    <terrain.Ruler/>
  </section>
}
