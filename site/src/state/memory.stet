// Saves this tab's beads, voice and choice of scale at every change, for a reload to bring back.
import json
import router
import widgets/toasts
import ./arrival { Work }
import ./choice
import ./pinboard
import ./timbre

const changed_mark = "changed"

live scene = (pinboard.board.slots, timbre.voice)
live is_link = router.query("beads") is not none or router.query("voice") is not none

var has_failed = false

fn save() {
  // No other tab can see that area, and the scale isn't kept there.
  claim before Storage.set(area, _, _) { area == :session }

  (slots, voice) = @scene
  work = Work { address: router.url, slots, voice, yours: timbre.yours, source: choice.source }
  is_saved = Storage.set(:session, arrival.work_key, json.encode(work))
  if not is_saved and not @has_failed {
    toasts.show("Your beads and voice couldn't be saved, so a reload will lose them and your choice of scale.")
  }

  @has_failed = not is_saved
}

task keep_saving {
  restart on @scene, timbre.yours, choice.source, router.url

  loop {
    save()

    // Back can wake this page after another in the same tab has saved its own work.
    await Window.wait_for(["pageshow"])
    timbre.recall_yours()
    choice.recall()
  }
}

// Opening the address that's already there is just a reload. So once the scene has moved on from a
// link, the address is marked, and opening that link again shows the link.
task mark_link {
  run while @is_link and router.fragment() != changed_mark
  restart on router.url

  linked = @scene
  await until @scene != linked
  router.replace("#{changed_mark}")
}
