// Follows the presses on the stage, to tell when a double click began on an empty spot. A browser
// doesn't count a pointer's presses until they're over, which is too late for a drop.

// This is a little longer than most systems allow between the clicks of a double click.
pub const double_click_time = 600ms

// How many pixels the second press may be from the first.
const mouse_slip = 8.0
const finger_slip = 24.0

data Press { x: F64, y: F64, time_stamp: F64 }

var last_on_empty_spot: Press? = none
var presses_since = 0

// Whether the press before the latest was on an empty spot.
pub live began_on_empty_spot = @last_on_empty_spot is not none and @presses_since == 1

// Takes note of a press, and returns whether it should drop a bead.
pub fn press(event: PointerEvent) -> Bool {
  if not event.target_is_self or repeats_last(event) {
    @presses_since += 1
    return false
  }

  @last_on_empty_spot = Press { x: event.client_x, y: event.client_y, time_stamp: event.time_stamp }
  @presses_since = 0
  true
}

fn repeats_last(event: PointerEvent) -> Bool {
  last = @last_on_empty_spot else return false
  slip = if event.touch or event.pen { finger_slip } else { mouse_slip }
  event.time_stamp - last.time_stamp <= F64(double_click_time.ms())
    and event.client_x.is_near(last.x, slip)
    and event.client_y.is_near(last.y, slip)
}
