fn dips(voice: Voice) -> List<Int> {
  heights = Curve.of(voice).by_cents
  var found = List<Int>()
  for at in 1..pitch.span {
    if heights[at - 1] > heights[at] and heights[at] < heights[at + 1] { found.push(at) }
  }

  found
}

test "two sines are smooth when they match, rough when they're close, and smooth when far apart" {
  expect of_sines(440.0, 440.0) == 0.0
  expect of_sines(440.0, 466.0).is_near(1.0, 0.01)
  expect of_sines(440.0, 880.0) < 0.0001
}

// These were worked out separately, in Python, from the published formula.
test "the roughness of strings matches the formula" {
  curve = Curve.of(Voice.of(:strings))
  for (cents, expected) in [(0, 0.12712), (100, 4.22472), (600, 2.08566), (702, 0.73572)] {
    upper = Pitch.of(cents) else panic("each interval fits on the line")
    expect (F64(curve.between(0, upper)) / F64(unit)).is_near(expected, 0.0001)
  }
}

test "strings are smoothest at the intervals of just intonation" {
  names = dips(Voice.of(:strings)).map(pitch.interval_name)

  // No overtones match at the last one. It's just the low ground between two hills.
  expect names.join(" ") == "7:6 6:5 5:4 4:3 7:5 3:2 5:3 7:4 2:1 7:3 5:2 1703¢"
}

test "a reed has no octave or fifth, and a bell has harmonies that a reed lacks" {
  (reed, bell) = (dips(Voice.of(:reed)), dips(Voice.of(:bell)))
  expect reed.has(435) and not reed.has(702) and not reed.has(1200)
  expect bell.has(316) and bell.has(1516) and not reed.has(316) and not reed.has(1516)
}

test "a gong divides the octave into five" {
  // The dip at 335 is only the low ground between two hills.
  expect dips(Voice.of(:gong)) == [240, 335, 480, 720, 960, 1200, 1440, 1680]
}

test "stretching the overtones stretches the smooth intervals" {
  stretched = dips(Voice { ..Voice.of(:strings), stretch: 1260 })
  expect stretched.has(737) and stretched.has(1260)
  expect not stretched.has(702) and not stretched.has(1200)
}
