// An additive synthesizer. It plays the very sine waves that the roughness is worked out from, with
// no effects, so that what's heard is what's drawn.
import math { tau }
import ../rules/pitch { Pitch }
import ../rules/voice { Partial }

// Levels and pitches close most of the way to a new value in these times, so that nothing clicks.
const attack_seconds = 0.012
const release_seconds = 0.12
const glide_seconds = 0.02

// A struck note starts this much louder than it's held, and fades to that over this time.
const strike_boost = 1.2
const strike_seconds = 0.25

// If it's still sounding, it's first damped to this share of its level, so that the two are heard
// apart.
const damped_share = 0.1
const damping_seconds = 0.008

const inaudible = 0.00001

pub type Source = bead(Int) | key(Int)

// Something that should be sounding. Its loudness is its root mean square, whatever its voice.
pub data Tone {
  source: Source,
  pitch: Pitch,
  partials: List<Partial>,
  loudness: F64,

  // A key is struck again whenever this changes.
  presses: Int = 0,
}

// One sine wave, as a point that goes round the unit circle.
type Wave {
  source: Source,
  partial: Int,
  x: F64,
  y: F64,
  hertz: F64,
  wanted_hertz: F64,
  level: F64 = 0.0,
  wanted_level: F64 = 0.0,
  strike: F64 = 0.0,
  presses: Int = 0,
  is_damped: Bool = false,
}

pub type Synth { sample_rate: F64, waves: List<Wave> = [] }

pub fn Synth.new(sample_rate: F64) -> Synth { Synth { sample_rate } }

// Makes these the tones that sound. Any others fade out.
pub fn Synth.play(edit self, tones: [Tone]) {
  var before = replace(edit @waves, [])
  for tone in tones {
    power = tone.partials.sum(partial => partial.level * partial.level)
    gain = tone.loudness * (2.0 / F64(max(power, 1))).sqrt()
    for index, partial in tone.partials {
      hertz = pitch.hertz(tone.pitch + partial.height)

      // A wave that's too high for the sample rate would be heard as some lower, wrong pitch.
      if partial.level == 0 or hertz >= @sample_rate / 2.0 { continue }
      found = before.find_where(wave => wave.source == tone.source and wave.partial == index)
      var wave = if found is some(at) {
        before.swap_remove(at)
      } else {
        new_wave(tone.source, index, hertz)
      }

      wave.aim(hertz, gain * F64(partial.level), tone.presses)
      @waves.push(wave)
    }
  }

  for wave in before { @waves.push(Wave { ..wave, wanted_level: 0.0 }) }
}

// The partials start at scattered phases, since their peaks would pile up if they began together.
fn new_wave(source: Source, partial: Int, hertz: F64) -> Wave {
  phase = F64(partial * partial) * 0.7
  Wave { source, partial, x: phase.cos(), y: phase.sin(), hertz, wanted_hertz: hertz }
}

fn Wave.aim(edit self, hertz: F64, level: F64, presses: Int) {
  if @source is :key(_) and (@wanted_level == 0.0 or presses != @presses) {
    @is_damped = true
    @hertz = hertz
  }

  @presses = presses
  @wanted_hertz = hertz
  @wanted_level = level
}

// Writes the next block of samples, for one channel.
pub fn Synth.fill(edit self, edit block: [F32]) {
  block.fill(0.0)
  for edit wave in @waves { wave.add_to(edit block, @sample_rate) }
  @waves.retain(wave => wave.wanted_level > 0.0 or wave.level > inaudible)
  for edit sample in block { sample = limited(sample) }
}

fn Wave.add_to(edit self, edit block: [F32], sample_rate: F64) {
  seconds = F64(block.size) / sample_rate
  var level = @level, x = @x, y = @y
  @advance(seconds)
  level_step = (@level - level) / F64(block.size)
  turn = tau * @hertz / sample_rate
  (cosine, sine) = (turn.cos(), turn.sin())
  for edit sample in block {
    sample += F32(y * level)
    (x, y) = (x * cosine - y * sine, x * sine + y * cosine)
    level += level_step
  }

  // Rounding would slowly take the point off its circle.
  radius = x.hypot(y)
  (@x, @y) = (x / radius, y / radius)
}

fn Wave.advance(edit self, seconds: F64) {
  @hertz = approach(@hertz, @wanted_hertz, seconds / glide_seconds)
  if @is_damped {
    if @level > @wanted_level * damped_share {
      @level = approach(@level, 0.0, seconds / damping_seconds)
      return
    }

    (@is_damped, @strike) = (false, strike_boost)
  }

  @strike = approach(@strike, 0.0, seconds / strike_seconds)
  goal = @wanted_level * (1.0 + @strike)
  @level =
    approach(@level, goal, seconds / if goal > @level { attack_seconds } else { release_seconds })
}

fn approach(from: F64, to: F64, time_constants: F64) -> F64 {
  to + (from - to) * (-time_constants).exp()
}

// Leaves ordinary samples alone, and rounds off the peaks of a very full chord so that it can't
// clip.
fn limited(sample: F32) -> F32 {
  excess = sample.abs() - 0.6
  if excess <= 0.0 { sample } else { (0.6 + 0.4 * excess / (excess + 0.4)).copysign(sample) }
}
