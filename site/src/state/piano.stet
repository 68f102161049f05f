// Piano tuning, and the wait that follows it.
import ../rules/beads
import ./pinboard

// How long the beads stay on the piano's keys, so that they can be heard to beat.
const wait_time = 2s

// No bead moves by itself until the wait is over.
pub var is_waiting = false
var tunings = 0

pub fn tune() {
  claim beads.is_piano_tuning(old pinboard.board.slots, pinboard.board.slots)
  claim beads.stays_within(50, old pinboard.board.slots, pinboard.board.slots)
  claim @is_waiting

  var next = pinboard.board
  next.tune_to_piano()
  pinboard.set(next)
  @is_waiting = true
  @tunings += 1
}

// app.stet says who may cut the wait short.
pub fn end_wait() { @is_waiting = false }

task time_the_wait {
  run while @is_waiting
  restart on @tunings

  await sleep(wait_time)
  end_wait()
}
