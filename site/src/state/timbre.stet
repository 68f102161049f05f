// The voice that the beads hum in.
import ../rules/roughness { Curve }
import ../rules/voice { Voice }

pub var voice = Voice.of(:strings)
pub live curve = Curve.of(@voice)
