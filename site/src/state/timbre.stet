// The voice that the beads hum in.
import router
import ../rules/roughness { Curve }
import ../rules/scene
import ../rules/voice { Bend, Level, OvertoneIndex, Preset, Stretch, Voice }

pub var voice = scene.read_voice(router.query("voice") else "") else Voice.of(:strings)
pub live curve = Curve.of(@voice)

pub fn choose(preset: Preset) { @voice = Voice.of(preset) }

pub fn stretch(to: Stretch) { @voice.stretch = to }

pub fn bend(index: OvertoneIndex, cents: Bend) { @voice.overtones[index].bend = cents }

pub fn set_level(index: OvertoneIndex, level: Level) { @voice.overtones[index].set_level(level) }

pub fn toggle(index: OvertoneIndex) {
  edit overtone = @voice.overtones[index]
  overtone.is_removed = not overtone.is_removed
}
