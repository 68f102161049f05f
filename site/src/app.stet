// Notes Like Magnets: tones that roll across a landscape of their own roughness.
import icons { Icon }
import site
import widgets/dialog
import widgets/shortcuts { Command }
import widgets/toasts
import widgets/tooltips
import ./rules/board { Board }
import ./rules/voices { Voices }
import ./sound/speaker { Speaker, WebAudio }
import ./state/address  // Only its tasks are needed.
import ./state/arrival
import ./state/choice
import ./state/grips
import ./state/latest
import ./state/library
import ./state/line
import ./state/memory
import ./state/mixer
import ./state/piano
import ./state/rolling
import ./views/bead
import ./views/bead_keys
import ./views/help { Help }
import ./views/keyboard { Keyboard }
import ./views/ladder { Ladder }
import ./views/share { BeadsLinkButton }
import ./views/sound_button { SoundButton }
import ./views/stage { Stage }
import ./views/tray
import ./views/voice_panel { VoicePanel }
import ./views/scales

with Speaker = WebAudio {}

const config = site.Config { base: "./" }

// Nothing but a capture can replace the latest capture. Files, such as the shelf's, are kept apart,
// and package.stet says who may write those.
claim never uses Storage.set except [latest.replace_with, memory.save, Storage.set_file]
claim never uses latest.replace_with except [latest.capture]

// A scale leaves the shelf only once the player has said yes.
claim before library.remove(_) { dialog.confirm returned true }

// A tab gives up its chosen scale only if it has removed that one, or has found it gone from disk.
claim before choice.leave(id) {
  library.remove(id) called or library.has_gone(id) returned true
}

claim never uses choice.choose except [choice.leave, latest.capture, scales.ChooseButton]

// Only the player captures, with the button or with the shortcut.
claim never uses latest.capture except [keyboard.CaptureButton, capture_by_shortcut]

claim before capture_by_shortcut() { shortcuts.Listener.press<Shortcut> returned some(:capture) }

// A key that plays a note is never a shortcut too.
claim before shortcuts.Listener.press(_, _, _) { keyboard.key_down returned false }

// Every board but the first comes from another.
claim never uses Board.new except [arrival.first_board]
claim never uses Board.restored except [arrival.first_board]

// Every other change to the board is proved to keep its pins, so only these calls can lose one.
claim never uses Board.toggle_pin except [line.toggle_pin]
claim never uses Board.remove except [line.remove]

// Only a bead's own controls can unpin it or remove it.
claim never uses line.toggle_pin except [bead.OnRidge, bead_keys.press, tray.PinButton]
claim never uses line.remove except [bead_keys.press, tray.RemoveButton]
claim never uses bead_keys.heard_by_bead except [bead.OnRidge]
claim never uses bead_keys.heard_by_stage except [stage.Stage]
claim never uses bead_keys.heard_by_page except [key_down]

// Apart from rolling, a bead goes somewhere else only by a drag, by its own keys or by Piano
// tuning.
claim never uses Board.place except [Board.follow_hand, bead_keys.press]
claim never uses Board.pull except [grips.grab, grips.pull]
claim never uses grips.pull except [stage.drag, bead_keys.press]
claim never uses Board.tune_to_piano except [tray.PianoButton]

// Only taking hold of a bead, moving one with the arrows or dropping one cuts the wait short.
claim never uses piano.end_wait except [
  grips.grab,
  line.hop,
  bead_keys.push,
  line.drop,
  piano.time_the_wait,
]

// Only the voice's own panel changes the voice, so nothing that's done with a scale can.
claim never uses Voices.use except [voice_panel.VoicePanel]

type Shortcut = drop | capture | sound | help

const commands: List<Command<Shortcut>> = [
  Command { id: :drop, label: "Drop a bead", keys: "n" },
  Command { id: :capture, label: "Capture the valleys", keys: "c" },
  Command { id: :sound, label: "Turn the sound on or off", keys: "m" },
  Command { id: :help, label: "Show this help", keys: "?" },
]

var shortcut_listener = shortcuts.Listener()
var shows_help = false

// What a US keyboard types at the shortcuts' places.
table typed_in_us(code: Str, shift: Bool) -> Str? {
  "KeyN"  | false => "n"
  "KeyC"  | false => "c"
  "KeyM"  | false => "m"
  "Slash" | true  => "?"
  _       | _     => none
}

// A key whose letter is no shortcut counts as the one that a US keyboard has in its place.
fn by_letter_or_place(event: KeyEvent) -> KeyEvent {
  is_shortcut = commands.any(command => shortcuts.keys_of(event) == command.keys)
  if is_shortcut or event.ctrl or event.meta or event.alt { return event }
  KeyEvent { ..event, key: typed_in_us(event.code, event.shift) else event.key }
}

fn key_down(event: KeyEvent) {
  bead_keys.heard_by_page(event)
  if keyboard.key_down(event) or event.repeat { return }
  shortcut = @shortcut_listener.press(by_letter_or_place(event), commands) else return
  match shortcut {
    :drop => tray.drop_anywhere()
    :capture => capture_by_shortcut()
    :sound => mixer.toggle()
    :help => @shows_help = true
  }
}

fn capture_by_shortcut() { keyboard.capture() }

view Page() {
  <div class="page dark" on.keydown={key_down(event)} on.keyup={keyboard.key_up(event)}>
    <Masthead/>
    // A mouse counts as a gesture when it goes down, but a finger only when it comes up.
    <main class="desk" on.pointerdown={mixer.wake()} on.pointerup={mixer.wake()}>
      <Stage/>
      <VoicePanel/>
      <Keyboard/>
      <Ladder/>
    </main>
    if @shows_help {
      <Help commands={commands} on.close={@shows_help = false}/>
    }
    <dialog.ConfirmDialog/>
    <toasts.ToastList/>
    <tooltips.Tooltips/>
  </div>
}

view Masthead() {
  <header class="masthead">
    <h1>"Notes Like Magnets"</h1>
    <p>"Hills sound rough, valleys sound smooth, and tones roll downhill."</p>
    <div class="row end">
      <button class="ghost" on.click={@shows_help = true}>
        <Icon name={icons.circle_help}/>"Help"
      </button>
      <BeadsLinkButton/>
      <SoundButton/>
    </div>
  </header>
}
