// Moves the beads on from frame to frame. Loose ones roll downhill, and held ones follow the hand.
import ../rules/beads { keeps_pins }
import ../rules/moves
import ./frames
import ./grips
import ./piano
import ./pinboard
import ./timbre

// Speeds are in settling steps a second. Rolling starts slowly, so that the beating can be heard to
// slow down.
const starting_speed = 30.0
const acceleration = 500.0
const top_speed = 900.0

pub live is_rolling = not piano.is_waiting and pinboard.board.can_settle(timbre.curve)

// Takes one settling step, in the voice that's heard and that the meter reads.
fn settle() {
  claim keeps_pins(old pinboard.board.slots, pinboard.board.slots)
  claim pinboard.board.roughness(timbre.curve) <= old pinboard.board.roughness(timbre.curve)

  var next = pinboard.board
  _ = next.settle(timbre.curve)
  pinboard.set(next)
}

// The slope under a held bead changes as the others roll.
fn follow_hands() {
  claim moves.changes_only_held(old pinboard.board.slots, pinboard.board.slots)

  var next = pinboard.board
  for _, grip in grips.all { next.follow_hand(timbre.curve, grip.slot) }
  pinboard.set(next)
}

task roll {
  run while not piano.is_waiting and (@is_rolling or not grips.all.is_empty())
  restart on grips.all.size

  var stopwatch = await frames.Stopwatch.start()
  var speed = starting_speed, steps_due = 0.0
  loop {
    seconds = await stopwatch.tick()
    speed = min(speed + acceleration * seconds, top_speed)
    steps_due += speed * seconds
    while steps_due >= 1.0 {
      settle()
      steps_due -= 1.0
    }

    follow_hands()
  }
}
