// Asks for a kept scale's new name. No key that's pressed in a dialog reaches the page, so typing
// here plays no note and runs no shortcut.
import widgets/dialog
import ../rules/names { Refusal }
import ../rules/shelf { Entry }
import ../state/library

fn reason(refusal: Refusal) -> Text {
  match refusal {
    :blank => "A name needs at least one character that isn't a space."
    :too_long(length) => "A name can have up to {names.longest} characters, and this has {length}."
    :not_one_line => "A name has to be one line, with no tabs or other control characters."
    :taken(other) => "Another kept scale is already called “{other}”."
  }
}

pub view RenameDialog(entry: Entry, on.close) {
  var typed: Text = entry.name
  var problem = ""

  fn submit() {
    is_there = library.rename(entry.id, @typed) catch refusal {
      @problem = reason(refusal)
      return
    }

    if is_there { on.close() } else { @problem = "Another tab has removed this scale." }
  }

  <dialog.Dialog aria-labelledby="rename" on.close={on.close()}>
    <h2 id="rename">"Rename “{entry.name}”"</h2>
    <form on.submit={submit()}>
      <label>
        "Name"
        <input
          autofocus
          autocomplete="off"
          aria-invalid={not @problem.is_empty()}
          value={edit @typed}
          on.input={@problem = ""}
        />
      </label>
      if not @problem.is_empty() { <p class="danger" role="alert">{@problem}</p> }
      <footer>
        <button type="button" on.click={on.close()}>"Cancel"</button>
        <button class="primary">"Rename"</button>
      </footer>
    </form>
  </dialog.Dialog>
}
