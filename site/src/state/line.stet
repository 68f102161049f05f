// The beads on the pitch line, and the time in which they roll.
import ../rules/beads { Bead, Slot }
import ../rules/board { Board }
import ../rules/landscape { Landscape }
import ./frames
import ./timbre

// Speeds are in settling steps a second. Rolling starts slowly, so that the beating can be heard to
// slow down.
const starting_speed = 30.0
const acceleration = 500.0
const top_speed = 900.0

pub var board = opening_board()
var last_touched: Slot? = 1

// The landscape is the one that this bead feels. A pinned bead feels nothing, so while there's no
// listener it's the one that a new bead would feel.
pub live listener = if @last_touched is some(slot) and not @board.is_pinned(slot) {
  some(slot)
} else {
  none
}

pub live landscape = Landscape.of(@board, timbre.curve, @listener)

pub live is_rolling = can_settle(@board)

// The second bead starts on a hill, so the first thing that anyone sees is it rolling to a fifth.
fn opening_board() -> Board {
  var opening = Board()
  _ = opening.add(Bead { pitch: 0, hold: :pinned })
  _ = opening.add(Bead { pitch: 625 })
  opening
}

fn can_settle(take trial: Board) -> Bool { trial.settle(timbre.curve) }

task roll {
  run while @is_rolling

  var stopwatch = await frames.Stopwatch.start()
  var speed = starting_speed, steps_due = 0.0
  loop {
    seconds = await stopwatch.tick()
    speed = min(speed + acceleration * seconds, top_speed)
    steps_due += speed * seconds
    while steps_due >= 1.0 {
      _ = @board.settle(timbre.curve)
      steps_due -= 1.0
    }
  }
}
