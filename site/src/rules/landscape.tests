import ./beads { Bead }
import ./voice { Preset, Voice }

// A landscape that has these heights from some pitch on, and is level before and after them.
pub fn landscape_from(start: [Int], from: Int = pitch.lowest) -> Landscape {
  heights = List.filled_by(ground_size, step => {
    start[(ground_start + step - from).clamp(0, start.size - 1)]
  })

  Landscape { heights, root: 0 }
}

fn valley_steps(start: [Int]) -> List<Int> {
  landscape_from(start).valleys().map(at => at - pitch.lowest)
}

test "a valley has higher ground on both sides" {
  expect valley_steps([5, 3, 4, 9, 1, 2]) == [1, 4]
  expect valley_steps([1, 2, 3, 2, 1]).is_empty()
  expect valley_steps([7]).is_empty()
}

test "a flat floor is one valley, and a ledge is none" {
  expect valley_steps([5, 3, 3, 3, 4]) == [1]
  expect valley_steps([5, 3, 3, 1, 4]) == [3]
}

test "a valley may be at an end of the line, but not past it" {
  end = each(pitch.lowest, pitch.highest)
  outward = if end == pitch.lowest { -1 } else { 1 }
  expect landscape_from([5, 3, 4], from: end - 1).valleys() == [Pitch(end)]
  expect landscape_from([5, 3, 4], from: end - 1 + outward).valleys().is_empty()
  expect landscape_from(each([5, 4, 3], [3, 4, 5]), from: end - 1).valleys().is_empty()
}

test "a rim counts up to 100 cents past an end of the line, and no farther" {
  rising = List.filled_by(401, step => (step - 200).abs())
  end = Pitch(each(pitch.lowest, pitch.highest))
  expect landscape_from(rising, from: end - 200).depth(end) == 100
}

test "the ground past the ends doesn't flatten the relief" {
  expect landscape_from([90, 0, 30, 10], from: pitch.lowest - 2).relief()[..2] == [1.0, 0.0]
}

test "a valley is as deep as its lower rim" {
  landscape = landscape_from([9, 3, 5, 4, 8, 1, 20])
  expect landscape.valleys().map(at => landscape.depth(at)) == [5, 1, 8]
}

test "the relief runs from 0 to 1, and level ground is all 0" {
  expect landscape_from([30, 10, 15, 50]).relief()[..4] == [0.5, 0.0, 0.125, 1.0]
  expect landscape_from([7]).relief().all(height => height == 0.0)
}

test "a bead digs no valley in its own landscape, and isn't its root" {
  var board = Board()
  _ = board.add(Bead { pitch: 100 })
  _ = board.add(Bead { pitch: -90 })
  curve = Curve.of(Voice.of(:strings))
  (own, newcomers) = (Landscape.of(board, curve, 1), Landscape.of(board, curve, none))
  expect own.root == 100 and own.valleys().has(802) and not own.valleys().has(-90)
  expect newcomers.root == -90 and newcomers.valleys().has(-90)
}

// Raises water in a valley a step at a time, until it reaches lower ground or the last of the
// heights.
fn depth_by_flooding(heights: [Int], valley: Int) -> Int {
  var level = heights[valley], left = valley, right = valley
  loop {
    while left > 0 and heights[left - 1] <= level { left -= 1 }
    while right < heights.size - 1 and heights[right + 1] <= level { right += 1 }
    finds_lower = heights[left..=right].any(height => height < heights[valley])
    if finds_lower or left == 0 or right == heights.size - 1 { return level - heights[valley] }
    level += 1
  }
}

// With so few heights, there are many ties and flat floors.
type Height = Int where 0 <= it <= 5

test "a valley's depth is how far water rises in it" (first: Height, rest: List<Height>) {
  heights = [Int(first)] + rest.map(height => Int(height))
  for from in [pitch.lowest, pitch.lowest - heights.size / 2, pitch.highest - heights.size / 2] {
    landscape = landscape_from(heights, from: from)
    on_ground = heights[max(-300 - from, 0)..min(1701 - from, heights.size)]
    for at in landscape.valleys() {
      expect landscape.depth(at) == depth_by_flooding(on_ground, at - max(from, -300))
    }
  }
}

fn landscape_of(pitches: [Int], curve: Curve) -> Landscape {
  var board = Board()
  for at in pitches { _ = board.add(Bead { pitch: Pitch(at) }) }
  Landscape.of(board, curve, none)
}

// Roughness goes by intervals, so beads that all move together take their valleys with them.
test "a valley is still one when it's moved to either end of the line, and a slope still isn't" {
  set_time_limit(120s)
  curve = Curve.of(Voice.of(each(Preset.all)))
  beads: List<Int> = each([700], [500, 886], [600, 700, 930])
  middle = landscape_of(beads, curve)
  valleys = middle.valleys()
  for shift in pitch.lowest - beads[0]..=pitch.highest - beads[beads.size - 1] {
    if shift % 50 != 0 and not valleys.any(at => at + shift is pitch.lowest | pitch.highest) {
      continue
    }

    moved = landscape_of(beads.map(at => at + shift), curve)
    for at in pitch.lowest..=pitch.highest {
      from = Pitch.of(at - shift) else continue
      expect moved.is_valley(at) == middle.is_valley(from)
    }
  }
}
