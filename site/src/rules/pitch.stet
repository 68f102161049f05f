// Pitches are whole cents above middle C. A cent is a hundredth of a piano's semitone.

const middle_c_hertz = 261.6255653
const note_names: List<Text> = ["C", "C♯", "D", "E♭", "E", "F", "F♯", "G", "A♭", "A", "B♭", "B"]

pub const octave = 1200

// The pitch line runs from the B♭ below middle C to the E a tenth above it.
pub const lowest = -200
pub const highest = 1600
pub const span = highest - lowest

pub type Pitch = Int where lowest <= it <= highest

// The ground goes on this far past each end. No bead goes there, but it tells a valley at an end
// from a slope.
pub const margin = 100

pub type Ground = Int where lowest - margin <= it <= highest + margin

// The factor by which an interval multiplies a frequency.
pub fn ratio(cents: Int) -> F64 { (F64(cents) / F64(octave)).exp2() }

pub fn hertz(cents: Int) -> F64 { middle_c_hertz * ratio(cents) }

// A piano has a key at each multiple of 100 cents. A pitch that's halfway between two goes up.
pub fn nearest_piano_key(pitch: Pitch) -> Pitch {
  claim is_nearest_piano_key(result, pitch)

  (pitch + 50).floor_div(100) * 100
}

pub spec fn is_nearest_piano_key(key: Int, pitch: Int) -> Bool {
  key % 100 == 0 and -50 < key - pitch <= 50
}

// The nearest piano key, and how many cents off it the pitch is, as in "E4 −14".
pub fn note_name(pitch: Pitch) -> Text {
  semitones = nearest_piano_key(pitch) / 100
  name = "{note_names[semitones.floor_mod(12)]}{4 + semitones.floor_div(12)}"
  off = pitch - semitones * 100
  if off == 0 { name } else if off > 0 { "{name} +{off}" } else { "{name} {signed(off)}" }
}

// A ratio such as "3:2" if the interval is within a cent of a simple one, and otherwise its cents.
pub fn interval_name(cents: Int) -> Text {
  for below in 1..=9 {
    above = (ratio(cents) * F64(below)).round()
    error = F64(octave) * (above / F64(below)).log2() - F64(cents)
    if 1.0 <= above <= 9.0 and error.abs() <= 1.0 { return "{above.to_fixed(0)}:{below}" }
  }

  "{signed(cents)}¢"
}

// Writes a true minus sign, since a hyphen is hard to see at small sizes.
pub fn signed(number: Int) -> Text {
  if number < 0 { "−{-number}" } else { "{number}" }
}
