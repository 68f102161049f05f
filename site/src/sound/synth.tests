import ../rules/voice { Voice }

const rate = 48_000.0

fn render(edit synth: Synth, seconds: F64) -> List<F64> {
  var samples = List<F64>(), block = List.filled(128, F32(0.0))
  while F64(samples.size) < seconds * rate {
    synth.fill(edit block)
    for sample in block { samples.push(F64(sample)) }
  }

  samples
}

// The amplitude of one frequency, by a term of the Fourier transform.
fn strength(samples: [F64], hertz: F64) -> F64 {
  var real = 0.0, imaginary = 0.0
  for index, sample in samples {
    angle = tau * hertz * F64(index) / rate
    real += sample * angle.cos()
    imaginary += sample * angle.sin()
  }

  2.0 * real.hypot(imaginary) / F64(samples.size)
}

fn peak(samples: [F64]) -> F64 { samples.map(sample => sample.abs()).max() else 0.0 }

fn hum(slot: Int, at: Pitch, voice: Voice) -> Tone {
  Tone { source: :bead(slot), pitch: at, partials: voice.partials(), loudness: 0.05 }
}

fn steady(tones: [Tone], seconds: F64) -> List<F64> {
  var synth = Synth(rate)
  synth.play(tones)
  _ = render(edit synth, 0.2)
  render(edit synth, seconds)
}

test "a reed at A440 has its odd harmonics at their levels, and no even ones" {
  samples = steady([hum(0, 900, Voice.of(:reed))], 0.2)
  fundamental = strength(samples, 440.0)

  // Overtones lie on whole cents, which puts the fifth harmonic just under 2200 Hz.
  shares = [880.0, 1320.0, 1760.0, 2199.6].map(hertz => strength(samples, hertz) / fundamental)
  expect shares.map(share => share.round_to(2)) == [0.0, 0.85, 0.0, 0.7]
}

test "every voice is as loud as its tone asks" (preset: voice.Preset) {
  samples = steady([hum(0, 0, Voice.of(preset))], 0.2)
  expect (math.dot(samples, samples) / F64(samples.size)).sqrt().is_near(0.05, 0.002)
}

// How much the sound swells and fades at 785 Hz, where the overtones of a fifth on middle C meet.
fn beating(upper: Pitch) -> F64 {
  samples = steady([hum(0, 0, Voice.of(:strings)), hum(1, upper, Voice.of(:strings))], 0.4)
  swells = List.filled_by(8, at => strength(samples[at * 2400..(at + 1) * 2400], 785.0))
  (swells.max() else 0.0) - (swells.min() else 0.0)
}

test "a fifth beats when it's off its valley, and is still when it's in it" {
  expect beating(710) > 0.03
  expect beating(702) < 0.004
}

test "a tone moves to a new pitch, and fades to silence, without a click" {
  sine = Voice { ..Voice.of(:flute), overtones: [voice.Overtone { level: 0 }; 8] }
  var synth = Synth(rate), samples = List<F64>()
  synth.play([hum(0, 0, sine)])
  samples.append(render(edit synth, 0.2))
  synth.play([hum(0, 900, sine)])
  samples.append(render(edit synth, 0.4))
  expect strength(samples[samples.size - 4800..], 440.0).is_near(0.0707, 0.001)
  synth.play([])
  samples.append(render(edit synth, 1.5))
  expect synth.waves.is_empty() and samples.last() == 0.0

  // No sine of this pitch and level can be steeper than 0.0707 * tau * 440 / 48,000.
  expect peak(List.filled_by(samples.size - 1, at => samples[at + 1] - samples[at])) < 0.0041
}

test "a key is struck, and then holds" {
  var synth = Synth(rate)
  synth.play([Tone { ..hum(0, 900, Voice.of(:flute)), source: :key(0) }])
  struck = strength(render(edit synth, 0.15), 440.0)
  _ = render(edit synth, 2.0)
  expect struck > 1.5 * strength(render(edit synth, 0.15), 440.0) > 0.05
}

test "even eighteen loud tones in unison don't clip" {
  tones = List.filled_by(18, n => Tone { ..hum(n, 0, Voice.of(:bell)), loudness: 0.2 })
  expect 0.9 < peak(steady(tones, 0.05)) < 1.0
}

test "a key that's struck again dips and comes back without a click, whenever that is" {
  (gap, is_let_go) = (each(0.1, 0.15, 0.3, 2.0), each(false, true))
  sine = Voice { ..Voice.of(:flute), overtones: [voice.Overtone { level: 0 }; 8] }
  note = Tone { ..hum(0, 900, sine), source: :key(0) }
  var synth = Synth(rate)
  synth.play([note])
  var samples = render(edit synth, gap / 2.0)
  first = peak(samples)
  if is_let_go { synth.play([]) }
  samples.append(render(edit synth, gap / 2.0))
  synth.play([Tone { ..note, presses: 1 }])

  // A note that has died away is struck at once, so the dip may come just before the press.
  before_press = samples.size - 240
  samples.append(render(edit synth, 0.08))
  expect samples[before_press..].chunks(240).any(chunk => peak(chunk) < first / 4.0)
  expect peak(samples[samples.size - 1200..]).is_near(first, 0.01)

  // No sine of this pitch, at 2.2 times its level, can be steeper than 0.156 * tau * 440 / 48,000.
  expect peak(List.filled_by(samples.size - 1, at => samples[at + 1] - samples[at])) < 0.009
}
