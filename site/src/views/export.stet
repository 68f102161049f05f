// Asks which two keys a tuning runs between, and downloads it.
import browser
import icons { Icon }
import widgets/dialog
import widgets/toasts
import ../rules/pitch { Pitch }
import ../rules/scala
import ../rules/shelf { Named }
import ../state/choice

pub view ExportButton() {
  // This is a copy, since another tab could change the chosen scale while its keys are being
  // picked.
  var exporting: Named? = none

  fn start() {
    chosen = choice.chosen else return
    if chosen.scale.pitches.size > 1 {
      @exporting = chosen
    } else {
      toasts.show(
        "A scale of one note can't be exported, since a tuning needs a higher note to repeat at."
      )
    }
  }

  <button class="ghost small" disabled={choice.chosen is none} on.click={start()}>
    <Icon name={icons.download}/>"Export"
  </button>
  if @exporting is some(named) {
    <ExportDialog key={named.name} named={named} on.close={@exporting = none}/>
  }
}

view ExportDialog(named: Named, on.close) {
  var span = scala.first_span(named.scale)
  live tuning = scala.write(named, @span.0, @span.1)

  fn download() {
    text = @tuning else return
    Files.download(Files.from_bytes("{named.name}.scl", "application/octet-stream", text))
    on.close()
  }

  <dialog.Dialog aria-labelledby="export" on.close={on.close()}>
    <h2 id="export">"Export “{named.name}”"</h2>
    <p>
      "A synthesizer repeats a Scala tuning at its last note, so pick the keys that it runs between."
    </p>
    <form on.submit={download()}>
      <KeyPicker label="From" pitches={named.scale.pitches} picked={edit @span.0}/>
      <KeyPicker label="To" pitches={named.scale.pitches} picked={edit @span.1}/>
      <p role="status" class.danger={@tuning is none}>
        if @tuning is none {
          "To has to be above From."
        } else {
          cents = named.scale.pitches[@span.1] - named.scale.pitches[@span.0]
          "{(@span.1 - @span.0).with_noun("note", "notes")}, repeating every {cents}¢."
        }
      </p>
      <footer>
        <button type="button" on.click={on.close()}>"Cancel"</button>
        <button class="primary" disabled={@tuning is none}>"Download"</button>
      </footer>
    </form>
  </dialog.Dialog>
}

view KeyPicker(label: Str, pitches: [Pitch], edit picked: Int) {
  <label>
    {label}
    <select value={edit @picked}>
      for key, at in pitches key key { <option value="{key}">{pitch.note_name(at)}</option> }
    </select>
  </label>
}
