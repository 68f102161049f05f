// How rough two tones sound together, by Sethares's fit to Plomp and Levelt's listening tests.
import ./pitch { Ground, Pitch }
import ./voice { Partial, Voice }

// Roughness is a whole number, so that sums of it are exact. This much of it is shown as 1.
pub const unit = 1_000_000

// From a bead at one end of the line to where the ground stops at the other.
const widest_interval = pitch.span + pitch.margin

// The roughness of every interval, for one voice. Each is measured upward from middle C. If it were
// measured where it's played, higher would always be smoother, and loose beads would creep up the
// line together.
pub type Curve { by_cents: List<u32> }
  claim @by_cents.size == widest_interval + 1

pub fn Curve.of(voice: Voice) -> Curve {
  sines = voice.audible_partials().map(sine_of)
  Curve { by_cents: List.filled_by(widest_interval + 1, cents => of_interval(sines, cents)) }
}

pub fn Curve.between(self, one: Ground, other: Pitch) -> Int { @by_cents[(one - other).abs()] }

// Two tones are as rough as the interval between them, whichever is higher and wherever they are.
pub proof fn goes_by_interval(curve: Curve, one: Pitch, other: Pitch) {
  require one <= other
  claim curve.between(one, other) == curve.by_cents[other - one]
  claim curve.between(other, one) == curve.between(one, other)
}

// Of the intervals that fit on the line.
pub fn Curve.roughest(self) -> Int { @by_cents[..=pitch.span].max() else 0 }

// Whether the interval would be rougher if it were a cent wider, or a cent narrower.
pub fn Curve.dips_between(self, one: Pitch, other: Pitch) -> Bool {
  cents = (one - other).abs()
  here = @by_cents[cents]
  cents < pitch.span and @by_cents[(cents - 1).abs()] > here and @by_cents[cents + 1] > here
}

data Sine { hertz: F64, loudness: F64 }

fn sine_of(partial: Partial) -> Sine {
  Sine { hertz: pitch.hertz(partial.height), loudness: F64(partial.level) / F64(voice.full_level) }
}

// Adds up the roughness of each sine of the lower tone against each sine of the upper one.
fn of_interval(sines: [Sine], cents: Int) -> u32 {
  ratio = pitch.ratio(cents)
  var sum = 0.0
  for lower in sines {
    for upper in sines {
      sum += min(lower.loudness, upper.loudness) * of_sines(lower.hertz, upper.hertz * ratio)
    }
  }

  u32((sum * F64(unit)).round().to_int_clamped(0, u32.max_value()))
}

// This is 0 for sines that match, rises to about 1 when they're close, and fades as they part.
fn of_sines(one: F64, other: F64) -> F64 {
  gap = gap_between(one, other)

  // Most pairs are so far apart that they'd add less than can be counted.
  if gap > 20.0 { return 0.0 }
  5.56 * ((-0.84 * gap).exp() - (-1.38 * gap).exp())
}

// Whether two sines are nearer than the gap at which their roughness has faded to half.
pub fn are_close(one: F64, other: F64) -> Bool { gap_between(one, other) < 2.5 }

// The distance between two frequencies, scaled so that the roughest is about 1 at any height.
fn gap_between(one: F64, other: F64) -> F64 {
  (one - other).abs() / (0.0207 * min(one, other) + 18.96)
}
