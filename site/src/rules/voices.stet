// The voice that's in use, and the player's own, which a preset can't take away.
import ./voice { Voice }

// `yours` is the last reshaped voice that was in use.
pub type Voices { pub readonly current: Voice, pub readonly yours: Voice? }
  claim if @current.is_reshaped() { @yours == @current }
  claim every method { @current.is_reshaped() or @yours == old @yours }

pub fn Voices.new(current: Voice, earlier: Voice?) -> Voices {
  Voices { current, yours: if current.is_reshaped() { current } else { earlier } }
}

pub fn Voices.use(edit self, voice: Voice) {
  claim @current == voice

  @current = voice
  if voice.is_reshaped() { @yours = voice }
}
