// The scales that can be chosen, and what can be done with the chosen one.
import icons { Icon }
import widgets/dialog
import widgets/toasts
import ../rules/choices { Source }
import ../rules/shelf { Entry }
import ../state/choice
import ../state/latest
import ../state/library
import ./export { ExportButton }
import ./rename { RenameDialog }
import ./second_finger
import ./share { ScaleLinkButton }

fn keep() {
  match library.keep(choice.chosen else return) {
    :added(name) => toasts.show("It's on the shelf as “{name}”.")
    :already_there(name) => toasts.show("This scale is already on the shelf, as “{name}”.")
    :unread => toasts.show("This browser wouldn't open the shelf, so the scale can't be saved.")
  }
}

pub view Actions() {
  live is_empty = choice.chosen is none

  <div class="actions">
    <button class="ghost small" disabled={@is_empty or library.is_loading} on.click={keep()}>
      <Icon name={icons.bookmark_plus}/>"Keep"
    </button>
    <ScaleLinkButton/>
    <ExportButton/>
  </div>
}

action ask_to_remove(entry: Entry) {
  skip if running

  detail = "It will leave the shelf in every tab, and this can't be undone."
  if await dialog.confirm("Remove “{entry.name}”?", detail, "Remove", is_destructive: true) {
    library.remove(entry.id)
    choice.leave(entry.id)
  }
}

pub view ScaleList() {
  var renaming: Entry? = none

  <ul class="scales" aria-label="Scales" tabindex="-1">
    if choice.current.linked is some(linked) {
      <li><ChooseButton source={:linked} name={linked.name}/></li>
    }
    if latest.captured is not none {
      <li><ChooseButton source={:latest} name="Latest capture"/></li>
    }
    for entry in library.entries {
      <li class="kept">
        <ChooseButton source={:kept(entry.id)} name={entry.name}/>
        <button
          class="ghost icon small"
          aria-label="Rename {entry.name}"
          data-tip="Rename"
          on.click={@renaming = entry}
        >
          <Icon name={icons.pencil}/>
        </button>
        <button
          class="ghost icon small"
          aria-label="Remove the scale {entry.name}"
          data-tip="Remove"
          on.click={ask_to_remove(entry)}
        >
          <Icon name={icons.x}/>
        </button>
      </li>
    }
    if library.is_read and library.entries.is_empty() {
      <li class="none-kept">"Scales that you keep will be listed here."</li>
    }
  </ul>
  if @renaming is some(entry) {
    <RenameDialog key={entry.id} entry={entry} on.close={@renaming = none}/>
  }
  if library.has_failed {
    <p class="alert danger" role="alert">
      "The shelf's latest changes couldn't be saved on this device, so a reload will lose them."
    </p>
  }
}

view ChooseButton(source: Source, name: Str) {
  <button
    class="plain choose"
    aria-label={if source == :linked { "Choose {name}, from a link" } else { "Choose {name}" }}
    aria-pressed={choice.current.source == source}
    data-allow-double-press=""
    on.click={choice.choose(source)}
    on.pointerup={if second_finger.chooses_on_lifting(event) { choice.choose(source) }}
  >
    <span class="name">{name}</span>
    if source == :linked { <span class="badge">"from a link"</span> }
  </button>
}
