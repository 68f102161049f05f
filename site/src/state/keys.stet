// The latest capture, and which of the chosen scale's keys are down.
import json { Json }
import storage
import widgets/toasts
import ../rules/scale { Scale }
import ./choice
import ./listener
import ./timbre

// Even the lightest tap sounds for this long.
const shortest_note = 160ms
const run_pace = 240ms

data Saved { scale: Scale? = none }
Saved is Json

// What's holding a key down: that key on the computer's keyboard, Enter on its button, or a
// pointer.
pub type Finger = typing(key: Int) | enter | pointer(id: Int)

// Of the browser's areas, only this one outlasts a crash. The usual notice can be dismissed, and
// then says nothing of the next capture that isn't saved.
live saved = storage.slot("scale", Saved {}, area: :unsent, shows_notice: false)

// Earlier versions of the page saved the scale here. It counts only until the next capture.
live saved_before = storage.slot("scale", Saved {})

pub live captured = if @saved.found is none and not @saved.is_unreadable {
  @saved_before.value.scale
} else {
  @saved.value.scale
}

live note_count = choice.scale?.pitches.size else 0

var held = Map<Finger, Int>()
pub live is_pointed_at = @held.any((finger, _) => finger is :pointer(_))

// How often each key has been pressed. A key may be down from before one press until after the
// next.
pub var presses = List.filled(scale.key_count, 0)

// Only a key's button hears Enter or a pointer let go, so a key that had none would stay down.
tested claim every finger, key in @held { finger is :typing(_) or key < @note_count }

// If there's no valley, this keeps the old scale and returns false.
pub fn capture() -> Bool {
  claim result == (old Scale.capture(listener.landscape, timbre.voice) is not none)

  new = Scale.capture(listener.landscape, timbre.voice) else return false
  keep(new)
  choice.choose(:latest)
  run_up.stop()
  true
}

// This is the only code that changes the latest capture.
fn keep(new: Scale) {
  // It's the scale of the landscape that's on show, in the voice that made it.
  proved require Scale.capture(listener.landscape, timbre.voice) == new

  @saved.set(Saved { scale: new })
  say_if_unsaved()
}

// A toast with a button goes when its action is stopped, so each capture takes the last one's away.
action say_if_unsaved() {
  restart if running

  if not @saved.has_failed { return }
  notice = "This capture couldn't be saved on this device, so a reload will lose it."
  _ = await toasts.show_with_button(notice, "OK", kind: :error, duration: 0s)
}

pub fn is_down(key: Int) -> Bool {
  ring.running_for(key) or @held.any((_, other) => other == key)
}

pub fn press(finger: Finger, key: Int) {
  @held[finger] = key
  ring(key)
}

pub fn release(finger: Finger) { _ = @held.swap_remove(finger) }

pub fn release_all() { @held = Map() }

pub action ring(key: Int) {
  restart if running for key

  @presses[key] += 1
  await sleep(shortest_note)
}

// Plays each key in turn, of whichever scale is chosen by then.
pub action run_up() {
  restart if running

  for key in 0..scale.key_count {
    if key >= @note_count { return }
    ring(key)
    await sleep(run_pace)
  }
}

// The scale may get shorter here or in another tab.
task release_missing_keys {
  restart on @note_count

  @held.retain((finger, key) => finger is :typing(_) or key < @note_count)
}

// A key that's let go in another window is never reported.
task release_on_leaving {
  loop {
    await Window.wait_for(["blur"])
    release_all()
  }
}
