fn audible_heights(voice: Voice) -> List<Int> { voice.audible_partials().map(it => it.height) }

test "strings have every harmonic up to the seventh, and a reed has only the odd ones" {
  multiples = Voice.of(:strings).audible_partials().map(it => pitch.ratio(it.height).round_to(2))
  expect multiples == [1.0, 2.0, 3.0, 4.0, 5.0, 6.0, 7.0]
  expect audible_heights(Voice.of(:reed)) == [0, 1902, 2786, 3369, 3804]
}

test "stretching moves each overtone in proportion, and bending moves just one" {
  var voice = Voice { ..Voice.of(:flute), stretch: 1260 }
  expect audible_heights(voice) == [0, 1260, 1997]
  voice.overtones[0].bend = -25
  expect audible_heights(voice) == [0, 1235, 1997]
}

test "a voice is named for its preset, and says when it has been changed" {
  var voice = Voice.of(:bell)
  expect voice.name() == "Bell"
  voice.overtones[2].is_removed = true
  expect voice.name() == "Reshaped bell"
}

test "every voice has its fundamental" (voice: Voice) {
  expect voice.audible_partials().first() == Partial { height: 0, level: 100 }
}
