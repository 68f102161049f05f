test "a voice reads back as it was written" (voice: Voice) {
  expect read_voice(write_voice(voice)) == voice
}

fn pitches_and_pins(board: Board) -> List<(Pitch, Bool)> {
  board.slots.filter_map(found => found.map(bead => (bead.pitch, bead.hold == :pinned)))
}

test "beads read back with their pitches and pins" (board: Board) {
  expect read_beads(write_beads(board)).map(pitches_and_pins) == pitches_and_pins(board)
}

test "beads that are off the line, too many or misspelled are refused" {
  expect read_beads("p-200_1600_3_4_5_6") is not none
  expect read_beads(each("-201", "p1601", "1_2_3_4_5_6_7", "1__2", "q5", "7.5")) is none
}

test "a voice that's out of range, cut short or misspelled is refused" {
  good = "bell_1260_80.0_x85.-20_35.0_75.0_40.0_45.0_x40.0_25.0"
  expect read_voice(good)?.overtones[1] == Overtone { level: 85, bend: -20, is_removed: true }
  (right, wrong) =
    each(("bell", "harp"), ("1260", "1400"), ("80.0", "101.0"), ("-20", "-151"), ("_25.0", ""))
  expect read_voice(good.replace(right, wrong)) is none
}
