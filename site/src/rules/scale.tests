import ./beads { Bead }
import ./board { Board }
import ./landscape { landscape_from }
import ./roughness { Curve }
import ./voice { Preset }

// Level ground, with a pit of the given depth at each pitch.
fn with_pits(pits: [(Int, Int)]) -> Landscape {
  var heights = List.filled(pitch.span + 1, 1000)
  for (at, depth) in pits { heights[at - pitch.lowest] -= depth }
  landscape_from(heights)
}

fn captured(pitches: [Pitch], preset: Preset) -> List<Pitch>? {
  var board = Board()
  for at in pitches { _ = board.add(Bead { pitch: at }) }
  voice = Voice.of(preset)
  Scale.capture(Landscape.of(board, Curve.of(voice), none), voice)?.pitches
}

test "one bead of strings gives twelve notes of just intonation" {
  expect captured([0], :strings) == [0, 267, 316, 386, 498, 583, 702, 884, 969, 1200, 1467, 1586]
}

test "a flute has few valleys, and so uses few keys" {
  expect captured([0], :flute) == [0, 702, 888, 1200]
}

test "the other presets give these notes" {
  expect captured([0], :reed) == [0, 342, 435, 583, 725, 884, 1018, 1234, 1467]
  expect captured([0], :bell) == [0, 316, 434, 498, 558, 702, 884, 932, 1200, 1318, 1516, 1586]
  expect captured([0], :gong) == [0, 240, 335, 480, 720, 960, 1200, 1440]
}

test "an empty line has nothing to capture" { expect captured([], :strings) is none }

test "the shallowest valleys go without a key, wherever they are" {
  depths = [9, 1, 9, 9, 9, 9, 2, 9, 9, 9, 9, 9, 3, 9]
  pits = List.filled_by(depths.size, n => (n * 100, depths[n]))
  expect playable_valleys(with_pits(pits))
    == [0, 200, 300, 400, 500, 700, 800, 900, 1000, 1100, 1200, 1300]
}

test "of two valleys that nearly coincide, the deeper gets the key" {
  expect playable_valleys(with_pits([(100, 5), (124, 6), (500, 6), (524, 5)])) == [124, 500]
  expect playable_valleys(with_pits([(100, 5), (125, 6)])) == [100, 125]
}
