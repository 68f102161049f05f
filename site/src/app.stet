import site
import widgets/toasts
import widgets/tooltips
import ./sound/speaker { Speaker, WebAudio }
import ./state/keys
import ./state/mixer
import ./views/keyboard { Keyboard }
import ./views/ladder { Ladder }
import ./views/sound_button { SoundButton }
import ./views/stage { Stage }
import ./views/voice_panel { VoicePanel }

with Speaker = WebAudio {}

const config = site.Config { base: "./" }

// The scale is all that's saved, and nothing but a capture can replace it.
claim never uses Storage.set except [keys.capture]

view Page() {
  <div
    class="page dark"
    on.keydown={_ = keyboard.key_down(event)}
    on.keyup={keyboard.key_up(event)}
  >
    <header class="masthead">
      <h1>"Notes Like Magnets"</h1>
      <p>"Hills are rough. Valleys are smooth. Tones roll."</p>
      <div class="row end"><SoundButton/></div>
    </header>
    // A mouse counts as a gesture when it goes down, but a finger only when it comes up.
    <main
      class="desk"
      on.pointerdown={mixer.wake()}
      on.pointerup={mixer.wake()}
      on.keydown={if event.key != "Tab" { mixer.wake() }}
    >
      <Stage/>
      <VoicePanel/>
      <Keyboard/>
      <Ladder/>
    </main>
    <toasts.ToastList/>
    <tooltips.Tooltips/>
  </div>
}
