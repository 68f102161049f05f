// Decides what can be heard.
import ../sound/speaker { Speaker }
import ../sound/synth { Tone }
import ./line
import ./timbre

const bead_loudness = 0.05

// The sound comes on at the first touch, unless it has been turned off.
pub type Power = untouched | on | off

pub var power = Power.untouched
var is_in_view = true

live tones = if @power == :on and @is_in_view { bead_tones() } else { [] }

pub fn wake() {
  if @power == :off { return }
  @power = :on
  Speaker.wake()
}

pub fn toggle() {
  @power = if @power == :on { :off } else { :on }
  wake()
}

fn bead_tones() -> List<Tone> {
  var humming = List<Tone>()
  for slot, found in line.board.slots {
    bead = found else continue
    partials = timbre.voice.partials()
    humming.push(Tone { source: :bead(slot), pitch: bead.pitch, partials, loudness: bead_loudness })
  }

  humming
}

task keep_playing {
  restart on @tones

  Speaker.play(@tones)
}

// Nobody wants to hunt for the tab that's droning.
task hush_when_hidden {
  loop {
    await Window.wait_for(["visibilitychange"])
    @is_in_view = Window.is_visible()
  }
}
