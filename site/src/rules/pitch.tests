expect hertz(900).is_near(440.0, 0.001)
expect hertz(-300).is_near(220.0, 0.001)

test "a pitch is named for the nearest piano key" {
  expect [note_name(0), note_name(702), note_name(386)] == ["C4", "G4 +2", "E4 −14"]
  expect [note_name(lowest), note_name(-51), note_name(-50)] == ["B♭3", "B3 +49", "C4 −50"]
  expect [note_name(1149), note_name(1200), note_name(highest)] == ["B4 +49", "C5", "E5"]
}

test "only a pure interval is named by its ratio" {
  pure = [0, 316, 386, 702, 969, 1200, 1586, -702].map(interval_name)
  expect pure == ["1:1", "6:5", "5:4", "3:2", "7:4", "2:1", "5:2", "2:3"]
  expect [700, 400, 1260, -50].map(interval_name) == ["700¢", "400¢", "1260¢", "−50¢"]
}

test nearest_piano_key {
  349  => 300
  350  => 400
  -150 => -100
  -151 => -200
  1550 => 1600
  700  => 700
}
