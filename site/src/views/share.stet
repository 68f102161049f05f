// Links to the beads and the voice as they are now, and to the chosen scale.
import browser
import icons { Icon }
import router
import widgets/dialog
import widgets/toasts
import ../rules/scale_link
import ../state/beads_link
import ../state/choice
import ../state/pinboard
import ../state/timbre

action copy_beads_link() {
  skip if running

  router.replace(beads_link.write(pinboard.board, timbre.voice))
  if await Clipboard.write(window.location.href) {
    toasts.show("Copied a link to these beads and this voice.", kind: :success)
  } else {
    toasts.show("This browser wouldn't copy the link, but it's in the address bar.")
  }
}

pub view BeadsLinkButton() {
  <button class="ghost" on.click={copy_beads_link()}><Icon name={icons.link}/>"Copy link"</button>
}

pub view ScaleLinkButton() {
  // A scale's link never stays in the address bar, so one that can't be copied is shown.
  var uncopied: Text? = none

  action copy_scale_link() {
    skip if running

    sent = choice.chosen else return
    link = "{window.location.origin}{window.location.pathname}?{scale_link.write(sent)}"
    if await Clipboard.write(link) {
      toasts.show("Copied a link to “{sent.name}”.", kind: :success)
    } else {
      @uncopied = link
    }
  }

  <button class="ghost small" disabled={choice.chosen is none} on.click={copy_scale_link()}>
    <Icon name={icons.link}/>"Copy scale link"
  </button>
  if @uncopied is some(link) {
    <dialog.Dialog aria-labelledby="uncopied" on.close={@uncopied = none}>
      <h2 id="uncopied">"This browser wouldn't copy the link"</h2>
      <label>"Copy it from here" <textarea readonly value={link}></textarea></label>
      <footer><button on.click={@uncopied = none}>"Close"</button></footer>
    </dialog.Dialog>
  }
}
