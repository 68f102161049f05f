// Latest capture, which the browser's tabs share.
import json { Json }
import storage
import widgets/toasts
import ../rules/scale { Scale }
import ./choice
import ./listener
import ./timbre

data Saved { scale: Scale? = none }
Saved is Json

// Of the browser's areas, only this one outlasts a crash. The usual notice can be dismissed, and
// then says nothing of the next capture that isn't saved.
live saved = storage.slot("scale", Saved {}, area: :unsent, shows_notice: false)

// Earlier versions of the page saved the scale here. It counts only until the next capture.
live saved_before = storage.slot("scale", Saved {})

pub live captured = if @saved.found is none and not @saved.is_unreadable {
  @saved_before.value.scale
} else {
  @saved.value.scale
}

// If there's no valley, the old scale stays and this returns false.
pub fn capture() -> Bool {
  claim result == (old Scale.capture(listener.landscape, timbre.voice) is not none)

  new = Scale.capture(listener.landscape, timbre.voice) else return false
  replace_with(new)
  choice.choose(:latest)
  true
}

// This is the only code that changes the latest capture.
fn replace_with(new: Scale) {
  // It's the scale of the landscape that's on show, in the voice that made it.
  proved require Scale.capture(listener.landscape, timbre.voice) == new

  @saved.set(Saved { scale: new })
  say_if_unsaved()
}

// A toast with a button goes when its action is stopped, so each capture takes the last one's away.
action say_if_unsaved() {
  restart if running

  if not @saved.has_failed { return }
  notice = "This capture couldn't be saved on this device, so a reload will lose it."
  _ = await toasts.show_with_button(notice, "OK", kind: :error, duration: 0s)
}
