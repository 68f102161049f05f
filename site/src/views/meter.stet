// The total roughness of all the beads.
import ../rules/roughness
import ../state/pinboard
import ../state/rolling
import ../state/timbre

pub view Meter() {
  live total = F64(pinboard.board.roughness(timbre.curve)) / F64(roughness.unit)

  <dl>
    <dt>"Total roughness"</dt>
    <dd class="total" class.rolling={rolling.is_rolling}>{@total.to_fixed(2)}</dd>
  </dl>
}
