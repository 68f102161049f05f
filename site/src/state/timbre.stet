// The voice that the beads hum in.
import ../rules/roughness { Curve }
import ../rules/voice { Bend, Level, OvertoneIndex, Preset, Stretch, Voice }
import ../rules/voices { Voices }
import ./arrival

var voices = Voices(arrival.first_voice(), arrival.last_yours())
pub live voice = @voices.current
pub live yours = @voices.yours
pub live curve = Curve.of(@voice)

pub fn choose(preset: Preset) {
  claim @voices.yours == old @voices.yours

  @voices.use(Voice.of(preset))
}

pub fn choose_yours() {
  if @yours is some(yours) { @voices.use(yours) }
}

// Another page in this tab may have had a reshaped voice since this one did.
pub fn recall_yours() { @voices = Voices(@voice, arrival.last_yours() else @yours) }

pub fn stretch(to: Stretch) { reshape((edit it) => it.stretch = to) }

pub fn bend(index: OvertoneIndex, cents: Bend) {
  reshape((edit it) => it.overtones[index].bend = cents)
}

pub fn set_level(index: OvertoneIndex, level: Level) {
  reshape((edit it) => it.overtones[index].set_level(level))
}

pub fn toggle(index: OvertoneIndex) {
  reshape((edit it) => it.overtones[index].is_removed = not it.overtones[index].is_removed)
}

fn reshape(change: fn(edit Voice)) {
  var next = copy @voice
  change(edit next)
  @voices.use(next)
}
