// Saves this tab's beads, voice and choice of scale at every change, for a reload to bring back.
import json
import router
import widgets/toasts
import ./arrival { Work }
import ./choice
import ./pinboard
import ./timbre

pub live scene = (pinboard.board.slots, timbre.voice)

var has_failed = false

fn save() {
  // No other tab can see that area, and the scale isn't kept there.
  claim before Storage.set(area, _, _) { area == :session }

  (slots, voice) = @scene
  work = Work { address: router.url, slots, voice, yours: timbre.yours, choice: choice.current }
  is_saved = Storage.set(:session, arrival.work_key, json.encode(work))
  if not is_saved and not @has_failed {
    toasts.show(
      "Your beads and voice couldn't be saved, so a reload will lose them and your choice of scale."
    )
  }

  @has_failed = not is_saved
}

task keep_saving {
  run while not arrival.is_scale_link
  restart on @scene, timbre.yours, choice.current, router.url

  loop {
    save()

    // Back can wake this page after another in the same tab has saved its own work.
    await Window.wait_for(["pageshow"])
    timbre.recall_yours()
    if not @has_failed { choice.recall() }
  }
}
