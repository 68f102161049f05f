// Writes a scale as a Scala tuning, which a synthesizer repeats at its last note.
import ./pitch
import ./scale { Scale }
import ./shelf { Named }

// The keys that an export starts with, as From and To.
pub fn first_span(scale: Scale) -> (Int, Int) {
  spec has_octave = scale.pitches.any(at => at == scale.root)
    and scale.pitches.any(at => at == scale.root + scale.voice.stretch)
  claim 0 <= result.0 <= result.1 < scale.pitches.size
  claim (result.0 < result.1) == (scale.pitches.size > 1)
  claim if has_octave {
    scale.pitches[result.0] == scale.root
      and scale.pitches[result.1] == scale.root + scale.voice.stretch
  } else {
    result == (0, scale.pitches.size - 1)
  }

  from = scale.pitches.find_where(at => at == scale.root)
  to = scale.pitches.find_where(at => at == scale.root + scale.voice.stretch)
  if (from, to) is (some(low), some(high)) { (low, high) } else { (0, scale.pitches.size - 1) }
}

// Each note above From, up to and including To, in cents above From.
fn steps(scale: Scale, from: Int, to: Int) -> List<Int> {
  require 0 <= from < to < scale.pitches.size
  claim result.size == to - from
  claim every index, cents in result {
    scale.pitches[from] + cents == scale.pitches[from + 1 + index]
  }

  // A tuning that stood still or fell would put a synthesizer's keys out of order.
  claim result[0] > 0 and every index in 1..result.size { result[index] > result[index - 1] }

  scale.pitches[from + 1..=to].map(at => at - scale.pitches[from])
}

// Returns none unless From and To are keys of the scale, and To is the higher.
pub fn write(named: Named, from: Int, to: Int) -> Text? {
  claim (result is not none) == (0 <= from < to < named.scale.pitches.size)

  if not (0 <= from < to < named.scale.pitches.size) { return none }
  all = steps(named.scale, from, to)
  var text = "! 1/1 = {pitch.hertz(named.scale.pitches[from]).to_fixed(3)} Hz\n"
  text.add("Scale: {named.name}\n{all.size}\n")

  // Scala would read a number with no point as a ratio.
  for cents in all { text.add("{cents}.0\n") }
  text
}
