// The way out to the loudspeaker. It's a port, so that a test can listen in.
import browser
import sound
import ./synth { Synth, Tone }

pub port Speaker {
  // A browser allows sound only after a click or a key press, so call this while handling one.
  wake()

  // Makes these the tones that sound, until the next call.
  play(tones: [Tone])
}

pub data WebAudio {}

pub WebAudio is Speaker {
  fn wake(self) { open() }

  fn play(self, tones: [Tone]) { speaker.wanted = tones }
}

var context: AudioContext? = none
var wanted: List<Tone> = []
pub var is_unavailable = false

fn open() {
  if not window.supports("AudioContext") {
    @is_unavailable = true
  } else if @context is some(context) {
    resume(context)
  } else {
    @context = AudioContext()
  }
}

// A browser suspends the context if it didn't count the gesture that made it, or for a phone call.
action resume(audio: AudioContext) {
  overlap if running

  // If it won't resume yet, the next gesture tries again.
  await audio.resume() catch _ {}
}

task run_synth {
  run while @context is not none

  audio = @context else return
  rate = audio.sample_rate
  var (node, kept) = await sound.keep(audio, () => Synth(rate), Synth.fill) else {
    @is_unavailable = true
    return
  }

  node.connect(audio.destination)
  loop {
    tones = copy @wanted
    await kept.run((edit it) => it.play(tones))
    await until @wanted != tones
  }
}
