// The controls that reshape the voice.
import ../rules/pitch
import ../rules/voice { Bend, Level, OvertoneIndex, Preset, Stretch }
import ../state/timbre

// The overtone that the Bend slider acts on, which is the last one that was pressed or changed. The
// focus doesn't choose it, since Tab passes all the later overtones on its way to that slider.
var chosen: OvertoneIndex = 0

pub view VoicePanel() {
  <section class="panel" aria-labelledby="voice">
    <header>
      <h2 id="voice">"Voice"</h2>
      <span class="voice-name">{timbre.voice.name()}</span>
    </header>
    <div class="segmented" role="group" aria-label="Presets">
      for preset in Preset.all {
        <button
          aria-pressed={timbre.voice == voice.Voice.of(preset)}
          on.click={timbre.choose(preset)}
        >
          {preset.label}
        </button>
      }
      <button
        aria-pressed={timbre.yours == timbre.voice}
        disabled={timbre.yours is none}
        on.click={timbre.choose_yours()}
      >
        "Yours"
      </button>
    </div>
    <fieldset>
      <legend>"Overtones " <small>"Press a number to remove one."</small></legend>
      for index in 0..voice.overtone_count { <Drawbar index={index}/> }
    </fieldset>
    <Stretcher/>
    <Bender/>
  </section>
}

fn multiple(index: OvertoneIndex) -> Text {
  ratio = pitch.ratio(timbre.voice.height(index))
  ratio.to_fixed(if ratio < 9.995 { 2 } else { 1 })
}

view Drawbar(index: OvertoneIndex) {
  live overtone = timbre.voice.overtones[index]

  <div
    class="drawbar"
    class.chosen={@chosen == index}
    on.pointerdown={@chosen = index}
    on.input={@chosen = index}
    on.click={@chosen = index}
    on.keydown.enter={@chosen = index}
  >
    <input
      type="range"
      aria-label="Level of overtone {index + 1}"
      min="0"
      max={voice.full_level}
      style.--level="{@overtone.heard_level()}%"
      value={Int(@overtone.heard_level())}
      on.input={if Level.of(value) is some(level) { timbre.set_level(index, level) }}
    />
    <button
      class="plain multiple"
      aria-label="Overtone {index + 1}"
      aria-pressed={not @overtone.is_removed}
      data-tip="{multiple(index)} times the fundamental"
      on.click={timbre.toggle(index)}
    >
      {multiple(index)}
    </button>
  </div>
}

view Stretcher() {
  <div class="dial">
    <span>"Stretch them all"</span>
    <output>"octave = {timbre.voice.stretch}¢"</output>
    <input
      type="range"
      aria-label="Stretch them all"
      min={voice.least_stretch}
      max={voice.most_stretch}
      step="2"
      value={Int(timbre.voice.stretch)}
      on.input={if Stretch.of(value) is some(cents) { timbre.stretch(cents) }}
    />
  </div>
}

view Bender() {
  live overtone = timbre.voice.overtones[@chosen]

  <div class="dial">
    <span>"Bend overtone {@chosen + 1}"</span>
    <output>
      if @overtone.is_removed { "removed" } else { "{pitch.signed(@overtone.bend)}¢" }
    </output>
    <input
      type="range"
      aria-label="Bend overtone {@chosen + 1}"
      min={-voice.widest_bend}
      max={voice.widest_bend}
      step="2"
      disabled={@overtone.is_removed}
      value={Int(@overtone.bend)}
      on.input={if Bend.of(value) is some(cents) { timbre.bend(@chosen, cents) }}
    />
  </div>
}
