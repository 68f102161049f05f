// Times the frames of an animation.

pub type Stopwatch { last_frame: F64 }

pub fn Stopwatch.start() -> Stopwatch { Stopwatch { last_frame: await Window.next_frame() } }

// Waits for the next frame, and returns the seconds since the last. A hidden tab gets no frames, so
// a long gap counts as a short one.
pub fn Stopwatch.tick(edit self) -> F64 {
  now = await Window.next_frame()
  min(now - replace(edit @last_frame, now), 50.0) / 1000.0
}
