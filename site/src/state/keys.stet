// Which of the chosen scale's keys are down.
import ../rules/scale
import ./choice

// Even the lightest tap sounds for this long.
const shortest_note = 160ms
const run_pace = 240ms

// What's holding a key down: that key on the computer's keyboard, Enter on its button, or a
// pointer.
pub type Finger = typing(key: Int) | enter | pointer(id: Int)

live note_count = choice.scale?.pitches.size else 0

var held = Map<Finger, Int>()
pub live is_pointed_at = @held.any((finger, _) => finger is :pointer(_))

// How often each key has been pressed. A key may be down from before one press until after the
// next.
pub var presses = List.filled(scale.key_count, 0)

// Only a key's button hears Enter or a pointer let go, so a key that had none would stay down.
tested claim every finger, key in @held { finger is :typing(_) or key < @note_count }

pub fn is_down(key: Int) -> Bool {
  ring.running_for(key) or @held.any((_, other) => other == key)
}

pub fn press(finger: Finger, key: Int) {
  @held[finger] = key
  ring(key)
}

pub fn release(finger: Finger) { _ = @held.swap_remove(finger) }

pub fn release_all() { @held = Map() }

pub action ring(key: Int) {
  restart if running for key

  @presses[key] += 1
  await sleep(shortest_note)
}

// Plays each key in turn, of whichever scale is chosen by then.
pub action run_up() {
  restart if running

  for key in 0..scale.key_count {
    if key >= @note_count { return }
    ring(key)
    await sleep(run_pace)
  }
}

// The scale may get shorter here or in another tab.
task release_missing_keys {
  restart on @note_count

  @held.retain((finger, key) => finger is :typing(_) or key < @note_count)
}

// A key that's let go in another window is never reported.
task release_on_leaving {
  loop {
    await Window.wait_for(["blur"])
    release_all()
  }
}
