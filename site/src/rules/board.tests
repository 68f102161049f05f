import ./voice { Preset, Voice }

fn board_of(beads: [Bead]) -> Board {
  var board = Board()
  for bead in beads { _ = board.add(bead) }
  board
}

fn pinned(pitch: Pitch) -> Bead { Bead { pitch, hold: :pinned } }

fn pitches(board: Board) -> List<Int> { board.slots.filter_map(bead => Int(try bead?.pitch)) }

fn at_rest(beads: [Bead], preset: Preset) -> List<Int> {
  curve = Curve.of(Voice.of(preset))
  var board = board_of(beads)
  while board.settle(curve) {}
  pitches(board)
}

test "a bead rolls into the nearest valley, from either side" {
  expect at_rest([pinned(0), Bead { pitch: 660 }], :strings) == [0, 702]
  expect at_rest([pinned(0), Bead { pitch: 750 }], :strings) == [0, 702]
  expect at_rest([pinned(0), Bead { pitch: 30 }], :strings) == [0, 0]
}

test "the same bead comes to rest elsewhere in another voice" {
  expect at_rest([pinned(0), Bead { pitch: 660 }], :gong) == [0, 720]
}

test "a piano's major chord settles into a pure one" {
  chord = [pinned(0), Bead { pitch: 400 }, Bead { pitch: 700 }]
  expect at_rest(chord, :strings) == [0, 386, 702]
}

test "two loose beads both give way" {
  expect at_rest([Bead { pitch: 0 }, Bead { pitch: 662 }], :strings) == [-20, 682]
}

test "two beads that are locked a fourth apart slide down a slope together" {
  locked = [pinned(0), Bead { pitch: 660 }, Bead { pitch: 1158 }]
  expect at_rest(locked, :strings) == [0, 702, 1200]
}

test "pinned beads stay on a hill, and a bead by itself stays anywhere" {
  expect at_rest([pinned(0), pinned(100)], :strings) == [0, 100]
  expect at_rest([Bead { pitch: 100 }], :strings) == [100]
}

test "a bead that's pushed to the end of the line stops there" {
  expect at_rest([pinned(-50), Bead { pitch: -190 }], :flute) == [-50, -200]
}

test "a seventh bead is refused, until one has been removed" {
  var board = board_of([0, 1, 2, 3, 4, 5].map(n => pinned(n * 100)))
  expect board.add(pinned(900)) is none
  board.remove(2)
  expect board.add(pinned(900)) == 2
  expect pitches(board) == [0, 100, 900, 300, 400, 500]
}

test "the total counts each pair of beads once" (board: Board) {
  curve = Curve.of(Voice.of(:flute))
  present = board.slots.filter_map(bead => bead)
  both_ways = present.sum(one => present.sum(other => curve.between(one.pitch, other.pitch)))
  with_themselves = present.size * curve.between(0, 0)
  expect board.roughness(curve) * 2 == both_ways - with_themselves
}

// Holds the bead in slot 1, and moves the hand through these pitches.
fn drag(edit board: Board, curve: Curve, path: [Pitch]) {
  for hand in path {
    board.pull(1, hand)
    board.follow_hand(curve, 1)
    while board.settle(curve) {}
  }
}

test "a held bead clings to its valley until the hand is far enough away" {
  curve = Curve.of(Voice.of(:strings))
  var board = board_of([pinned(0), Bead { pitch: 702 }])
  drag(edit board, curve, [680])
  expect pitches(board) == [0, 702]
  drag(edit board, curve, [640])
  expect 640 < pitches(board)[1] < 702
}

test "a bead that's let go while it clings to its valley stays there" {
  var board = board_of([pinned(0), Bead { pitch: 702 }])
  drag(edit board, Curve.of(Voice.of(:strings)), [680])
  board.release(1)
  expect board.slots[1] == Bead { pitch: 702, hold: :loose }
}

test "a held bead slides downhill all the way to the hand, and waits there until it's released" {
  curve = Curve.of(Voice.of(:strings))
  var board = board_of([pinned(0), Bead { pitch: 660 }])
  drag(edit board, curve, [690])
  expect pitches(board) == [0, 690]
  board.release(1)
  while board.settle(curve) {}
  expect pitches(board) == [0, 702]
}

test "a held bead pushes a loose one ahead of it, a fifth away" {
  var board = board_of([Bead { pitch: 0 }, Bead { pitch: 702 }])
  drag(edit board, Curve.of(Voice.of(:strings)), List.filled_by(20, step => 700 - step * 10))
  expect pitches(board)[0] < -100
  expect pitches(board)[1] - pitches(board)[0] == 702
}

test "a bead that's pinned while it's held stays put, whatever the hand does next" {
  curve = Curve.of(Voice.of(:strings))
  var board = board_of([pinned(0), Bead { pitch: 660 }])
  drag(edit board, curve, [670])
  board.toggle_pin(1)
  drag(edit board, curve, [1000])
  board.place(1, 1200)
  board.release(1)
  expect board.slots[1] == pinned(670)
}

test "piano tuning moves the loose beads, and leaves a pinned one and a held one between keys" {
  held = Bead { pitch: 969, hold: :held(1000) }
  var board = board_of([pinned(30), Bead { pitch: 386 }, held, Bead { pitch: -150 }])
  board.tune_to_piano()
  expect board == board_of([pinned(30), Bead { pitch: 400 }, held, Bead { pitch: -100 }])
}
