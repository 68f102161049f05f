// The chosen scale, as a row of keys.
import icons { Icon }
import widgets/toasts
import ../rules/pitch { Pitch }
import ../rules/scale { Scale }
import ../state/choice
import ../state/keys
import ../state/latest
import ../state/mixer
import ./geometry { across, x_of }
import ./scales

// The top row of letters. Keys go by their place, so they rise from left to right in any layout.
table Cap | code: Str      | letter: Str {
  q       | "KeyQ"         | "Q"
  w       | "KeyW"         | "W"
  e       | "KeyE"         | "E"
  r       | "KeyR"         | "R"
  t       | "KeyT"         | "T"
  y       | "KeyY"         | "Y"
  u       | "KeyU"         | "U"
  i       | "KeyI"         | "I"
  o       | "KeyO"         | "O"
  p       | "KeyP"         | "P"
  left    | "BracketLeft"  | "["
  right   | "BracketRight" | "]"
}

// There's a cap to draw and to play for each note that a scale can have, and no two look alike.
claim Cap.all.size == scale.key_count

claim every one: Cap {
  every other: Cap { one == other or one.letter != other.letter }
}

fn key_of(code: Str) -> Int? {
  // Every note has a key of its own on the computer's keyboard, and no other key plays it.
  claim every key in 0..scale.key_count { (result == key) == (Cap.all[key].code == code) }
  claim if result is some(key) { 0 <= key < scale.key_count }

  Cap.all.find_where(cap => cap.code == code)
}

// Returns whether the key was one of the scale's.
pub fn key_down(event: KeyEvent) -> Bool {
  // A Mac doesn't report the keys that are let go while Command is down.
  if event.meta { keys.release_all() }
  if event.ctrl or event.meta or event.alt { return false }
  key = key_of(event.code) else return false
  event.prevent_default()
  if event.repeat { return true }
  mixer.wake()
  keys.press(:typing(key), key)
  true
}

pub fn key_up(event: KeyEvent) {
  if key_of(event.code) is some(key) { keys.release(:typing(key)) }
}

pub fn capture() {
  if latest.capture() {
    play_through()
  } else {
    toasts.show("There are no valleys to capture. Pin a bead, and it will make some.")
  }
}

fn play_through() {
  mixer.wake()
  keys.run_up()
}

// Left to itself, a held Enter would click its button at each repeat.
fn hold_by_enter(key: Int, event: KeyEvent) {
  if event.key != "Enter" or event.ctrl or event.meta or event.alt { return }
  event.prevent_default()
  if event.repeat { return }
  mixer.wake()
  keys.press(:enter, key)
}

// Space on a key's button clicks it with no pointer, so there's nothing to hold it down.
fn tap(key: Int) {
  mixer.wake()
  keys.ring(key)
}

pub view Keyboard() {
  <section class="panel" aria-labelledby="scale">
    <header>
      <h2 id="scale">"Scale"</h2>
      <p class="summary" role="status">{summary(choice.scale)}</p>
      <CaptureButton/>
    </header>
    <div class="keys">
      for key, cap in Cap.all key key {
        if choice.scale is some(chosen) and chosen.pitches.get(key) is some(at) {
          <Key index={key} at={at} root={chosen.root}/>
        } else {
          <div class="unused" aria-hidden="true">{cap.letter}</div>
        }
      }
    </div>
    <Options/>
    <scales.ScaleList/>
  </section>
}

// This is the only view that may capture, so nothing else belongs in it.
view CaptureButton() {
  <button class="primary" on.click={capture()}>
    <Icon name={icons.magnet}/>"Capture the valleys"
  </button>
}

fn summary(chosen: Scale?) -> Text {
  found = chosen else return "Capture the valleys, and each one gets a key."
  "{found.pitches.size.with_noun("note", "notes")} from {found.voice.name()}"
}

view Key(index: Int, at: Pitch, root: Pitch) {
  live letter = Cap.all[index].letter

  <button
    class="plain key"
    class.down={keys.is_down(index)}
    aria-label="Key {@letter}, {pitch.note_name(at)}"
    style.--hue={F64(at).floor_mod(1200.0) * 0.3 + 170.0}
    on.pointerdown={if event.button == 0 { keys.press(:pointer(event.id), index) }}
    on.pointerup={keys.release(:pointer(event.id))}
    on.pointerleave={keys.release(:pointer(event.id))}
    on.keydown={hold_by_enter(index, event)}
    on.keyup={if event.key == "Enter" { keys.release(:enter) }}
    on.blur={keys.release(:enter)}
    on.click={if event.click_count == 0 { tap(index) }}
  >
    <span class="letter">{@letter}</span>
    <strong>{pitch.interval_name(at - root)}</strong>
    <span class="note">{pitch.note_name(at)}</span>
  </button>
}

view Options() {
  // The pointer finds this on the label, and the focus finds it on the switch.
  tip = "Hear how the scale suits a voice that it wasn't made for"

  <footer>
    <button class="ghost small" disabled={choice.scale is none} on.click={play_through()}>
      <Icon name={icons.play}/>"Play it through"
    </button>
    <label>
      <input
        type="checkbox"
        role="switch"
        checked={mixer.beads_hum}
        on.change={mixer.set_beads_hum(checked)}
      />
      "Beads hum"
    </label>
    <label data-tip={tip}>
      <input
        type="checkbox"
        role="switch"
        data-tip={tip}
        checked={mixer.keys_follow_voice}
        on.change={mixer.set_keys_follow_voice(checked)}
      />
      "Keys use the current voice"
    </label>
    <scales.Actions/>
  </footer>
}

// Marks the chosen scale's pitches on the stage, where they stay even when the valleys move away.
pub view Marks() {
  chosen = choice.scale else return

  for key, at in chosen.pitches key key {
    <div class="mark" class.down={keys.is_down(key)} style.left="{across(x_of(at))}%">
      <div class="beam"></div>
    </div>
  }
}
