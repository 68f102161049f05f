// Keeps the tab's address such that arrival.stet can tell a reload from a link that's opened again.
import router
import widgets/toasts
import ./arrival
import ./beads_link
import ./choice
import ./memory

const changed_mark = "changed"

// Opening the address that's already there is just a reload. So once the scene has moved on from a
// link, the address is marked, and opening that link again shows the link.
task mark_beads_link {
  run while beads_link.is_meant and router.fragment() != changed_mark
  restart on router.url

  linked = memory.scene
  await until memory.scene != linked
  router.replace("#{changed_mark}")
}

// Once a scale's link has been read, the address goes back to where the tab left its work. So a
// reload keeps the choice that's been made since, and opening the link again chooses its scale.
task leave_scale_link {
  run while arrival.is_scale_link

  if choice.current.linked is some(linked) {
    toasts.show("The keys now play “{linked.name}”, from this link.")
  } else {
    toasts.show("This scale link is damaged, so it offers no scale.", kind: :error, duration: 0s)
  }

  left = arrival.last_address() else router.url.cut('?').0
  marked = if left.has('?') { "{left.cut('#').0}#{changed_mark}" } else { left }
  router.replace(Href.on_this_site(marked) else "?")
}
