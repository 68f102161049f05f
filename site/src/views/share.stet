// A link to the beads and the voice as they are now.
import browser
import icons { Icon }
import router
import widgets/toasts
import ../rules/scene
import ../state/line
import ../state/pinboard
import ../state/timbre

action copy_link() {
  skip if running

  router.replace(
    "?beads={scene.write_beads(pinboard.board)}&voice={scene.write_voice(timbre.voice)}"
  )
  if await Clipboard.write(window.location.href) {
    toasts.show("Copied a link to these beads and this voice.", kind: :success)
  } else {
    toasts.show("This browser wouldn't copy the link, but it's in the address bar.")
  }
}

pub view ShareButton() {
  <button class="ghost" on.click={copy_link()}><Icon name={icons.link}/>"Copy link"</button>
}
