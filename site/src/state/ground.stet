// The ground as it's drawn. It flows toward the true landscape, so that the eye can follow a
// change.
import ./frames
import ./listener

const flow_seconds = 0.07

// A difference in the relief that's smaller than this can't be seen.
const close_enough = 0.002

live target = listener.landscape.relief()
pub var relief = listener.landscape.relief()

task flow {
  run while @relief != @target

  var stopwatch = await frames.Stopwatch.start()
  loop {
    share = 1.0 - (-(await stopwatch.tick()) / flow_seconds).exp()
    @relief = List.filled_by(@target.size, at => approach(@relief[at], @target[at], share))
  }
}

fn approach(from: F64, to: F64, share: F64) -> F64 {
  if from.is_near(to, close_enough) { to } else { from + (to - from) * share }
}
