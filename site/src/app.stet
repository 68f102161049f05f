import site
import widgets/toasts
import widgets/tooltips
import ./views/stage { Stage }
import ./views/voice_panel { VoicePanel }

const config = site.Config { base: "./" }

view Page() {
  <div class="page dark">
    <header class="masthead">
      <h1>"Notes Like Magnets"</h1>
      <p>"Hills are rough. Valleys are smooth. Tones roll."</p>
    </header>
    <main class="desk">
      <Stage/>
      <VoicePanel/>
    </main>
    <toasts.ToastList/>
    <tooltips.Tooltips/>
  </div>
}
