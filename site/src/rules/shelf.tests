import ./pitch { Pitch }
import ./voice { Voice }

// A scale of one note, which is all that the shelf needs to tell scales apart.
fn single(at: Pitch) -> Scale {
  Scale.of([at], 0, Voice.of(:gong)) else panic("one note is a scale")
}

fn kept(place: Int, name: Name, at: Pitch) -> (Text, Kept) {
  (id_of(single(at)), Kept { place, name, scale: single(at) })
}

fn shown(saved: [(Text, Kept)]) -> List<Text> {
  listed(Map.of(saved, it => it)).map(entry => "{entry.name} at {entry.scale.pitches[0]}")
}

test "the shelf is in the order of keeping, however it was read" {
  expect shown([]) == []
  expect shown([kept(10, "A", 1), kept(2, "C", 3), kept(9, "B", 2)])
    == ["C at 3", "B at 2", "A at 1"]
}

test "scales that two tabs kept at once under one name are both listed, alike in each tab" {
  (one, other) = (kept(1, "Gong", 5), kept(1, "gong", 7))
  expect shown(each([one, other], [other, one])) == ["Gong at 5", "gong 2 at 7"]
}

test "a new scale goes last, under a name that isn't on show" {
  saved = Map.of([kept(4, "Gong", 5), kept(4, "Gong", 7), kept(1, "Gong 4", 8)], it => it)
  expect at_end(saved, Named { name: "Gong", scale: single(9) }) == kept(5, "Gong 3", 9).1
}

test "scales have the same id only if they have the same notes, root and voice" (
  one: (Pitch, Pitch, Voice),
  other: (Pitch, Pitch, Voice),
) {
  (at, root, voice) = (each(one.0, other.0), each(one.1, other.1), each(one.2, other.2))
  (first, second) = (Scale.of([one.0], one.1, one.2), Scale.of([at], root, voice))
  expect (first.map(id_of) == second.map(id_of)) == (first == second)
}

// A scale that was kept under another id could be kept a second time.
expect id_of(single(-5)) == "-5~0~gong"

test "an id spells several notes and a reshaped voice as the saved ones do" {
  spelled = "bell_1260_80.0_x85.-20_35.0_75.0_40.0_45.0_x40.0_25.0"
  reshaped = scene.read_voice(spelled) else panic("it's a voice")
  expect Scale.of([-5, 702], 3, reshaped).map(id_of) == "-5_702~3~{spelled}"
}
