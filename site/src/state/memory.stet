// Saves this tab's beads, voice and choice of scale at every change, for a reload to bring back.
import json
import router
import widgets/toasts
import ./arrival { Work }
import ./choice
import ./pinboard
import ./timbre

const changed_mark = "changed"

live scene = (pinboard.board.slots, timbre.voice)

var has_failed = false

fn save() {
  // No other tab can see that area, and the scale isn't kept there.
  claim before Storage.set(area, _, _) { area == :session }

  (slots, voice) = @scene
  work = Work { address: router.url, slots, voice, yours: timbre.yours, choice: choice.current }
  is_saved = Storage.set(:session, arrival.work_key, json.encode(work))
  if not is_saved and not @has_failed {
    toasts.show(
      "Your beads and voice couldn't be saved, so a reload will lose them and your choice of scale."
    )
  }

  @has_failed = not is_saved
}

task keep_saving {
  run while not arrival.is_scale_link
  restart on @scene, timbre.yours, choice.current, router.url

  loop {
    save()

    // Back can wake this page after another in the same tab has saved its own work.
    await Window.wait_for(["pageshow"])
    timbre.recall_yours()
    if not @has_failed { choice.recall() }
  }
}

// Opening the address that's already there is just a reload. So once the scene has moved on from a
// link, the address is marked, and opening that link again shows the link.
task mark_link {
  run while arrival.is_scene_link and router.fragment() != changed_mark
  restart on router.url

  linked = @scene
  await until @scene != linked
  router.replace("#{changed_mark}")
}

// Once a scale's link has been read, the address goes back to where the tab left its work. So a
// reload keeps the choice that's been made since, and opening the link again chooses its scale.
task leave_scale_link {
  run while arrival.is_scale_link

  if choice.current.linked is some(linked) {
    toasts.show("The keys now play “{linked.name}”, from this link.")
  } else {
    toasts.show("This scale link is damaged, so it offers no scale.", kind: :error, duration: 0s)
  }

  left = arrival.last_address() else router.url.cut('?').0
  marked = if left.has('?') { "{left.cut('#').0}#{changed_mark}" } else { left }
  router.replace(Href.on_this_site(marked) else "?")
}
