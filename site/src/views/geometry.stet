// Where things go on the stage. Its drawing is one unit wide for each cent, and is stretched to
// fit.
import ../rules/pitch { Pitch }

pub const width = pitch.span
pub const height = 1000

// The hills leave some sky above them, and the valleys leave some ground below for their labels.
const summit = 300
const sea_level = 820

pub data Point { x: Int, y: Int }

pub fn x_of(at: Pitch) -> Int { at - pitch.lowest }

// The pitch that's some share of the stage's width to the right of another, or the nearer end of
// the line if that's off the stage.
pub fn pitch_beyond(from: Pitch, share: F64) -> Pitch {
  pitch.lowest + (F64(x_of(from)) + share * F64(width)).round().to_int_clamped(0, width)
}

pub fn on_ground(relief: [F64], at: Pitch) -> Point {
  rise = relief[x_of(at)] * F64(sea_level - summit)
  Point { x: x_of(at), y: sea_level - rise.round().to_int_clamped(0, sea_level) }
}

// These two are percentages, for elements that lie over the drawing and mustn't stretch with it.
pub fn across(x: Int) -> F64 { (F64(x) * 100.0 / F64(width)).round_to(2) }
pub fn down(y: Int) -> F64 { F64(y) * 100.0 / F64(height) }

// The ridge of the ground, as the points of an SVG path.
pub fn ridge(relief: [F64]) -> Text {
  var path = "M"
  for at in pitch.lowest..=pitch.highest by 2 {
    point = on_ground(relief, at)
    path.add(" {point.x},{point.y}")
  }

  path
}
