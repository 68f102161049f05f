// Decides what can be heard.
import ../rules/scale { Scale }
import ../rules/voice { Voice }
import ../sound/speaker { Speaker }
import ../sound/synth { Tone }
import ./choice
import ./keys
import ./pinboard
import ./timbre

const bead_loudness = 0.05
const key_loudness = 0.08

// The sound comes on at the first touch, unless it has been turned off.
pub type Power = untouched | on | off

pub var power = Power.untouched
pub var beads_hum = true

// The keys keep the voice that they were captured in, unless this is set.
pub var keys_follow_voice = false
var is_in_view = true

pub live is_humming = @power == :on and @beads_hum

live tones = if @power == :on and @is_in_view { bead_tones() + key_tones() } else { [] }

pub fn wake() {
  if @power == :off { return }
  @power = :on
  Speaker.wake()
}

pub fn toggle() {
  @power = if @power == :on { :off } else { :on }
  wake()
}

pub fn set_beads_hum(is_on: Bool) { @beads_hum = is_on }

pub fn set_keys_follow_voice(is_on: Bool) { @keys_follow_voice = is_on }

fn bead_tones() -> List<Tone> {
  if not @beads_hum { return [] }
  var humming = List<Tone>()
  for slot, found in pinboard.board.slots {
    bead = found else continue
    partials = timbre.voice.partials()
    humming.push(Tone { source: :bead(slot), pitch: bead.pitch, partials, loudness: bead_loudness })
  }

  humming
}

fn key_tones() -> List<Tone> {
  chosen = choice.scale else return []
  down = List.filled_by(scale.key_count, key => key).filter(key => keys.is_down(key))
  tones_of(chosen, if @keys_follow_voice { timbre.voice } else { chosen.voice }, down, keys.presses)
}

fn tones_of(captured: Scale, voice: Voice, down: [Int], presses: [Int]) -> List<Tone> {
  // Each key that's down plays its own note of the scale, and nothing else is played.
  claim every key, at in captured.pitches {
    if down.has(key) {
      any tone in result { tone.source == :key(key) and tone.pitch == at }
    }
  }

  claim every tone in result {
    tone.source is :key(key) and down.has(key) and captured.pitches.get(key) == tone.pitch
  }

  var played = List<Tone>()
  for key, at in captured.pitches {
    if not down.has(key) { continue }
    played.push(Tone {
      source: :key(key),
      pitch: at,
      partials: voice.partials(),
      loudness: key_loudness,
      presses: presses[key],
    })
  }

  played
}

task keep_playing {
  restart on @tones

  Speaker.play(@tones)
}

// Nobody wants to hunt for the tab that's droning.
task hush_when_hidden {
  loop {
    await Window.wait_for(["visibilitychange"])
    @is_in_view = Window.is_visible()
  }
}
