// The pitch line, with its landscape and its beads.
import ../rules/pitch
import ../state/clicks
import ../state/coach
import ../state/grips
import ../state/listener
import ../state/pinboard
import ./arcs { Arcs }
import ./bead
import ./bead_keys
import ./geometry
import ./keyboard
import ./meter { Meter }
import ./terrain
import ./tray { Tray }

// Someone who pulls this many cents away from a pinned bead is trying to move it.
const clear_pull = 60

fn drop_under(event: PointerEvent) {
  if event.button != 0 { return }
  if clicks.press(event) {
    slot = bead.drop(geometry.pitch_beyond(pitch.lowest, event.x / event.width)) else return
    grips.grab(:pointer(event.id), slot, event.client_x)
  }

  // This keeps either press of a double click from moving the focus off the new bead.
  if event.target_is_self { event.prevent_default() }
}

fn drag(event: PointerEvent) {
  some(grips.Grip { slot, from, client_x: some(client_x), .. }) =
    grips.all.get(:pointer(event.id)) else return
  hand = geometry.pitch_beyond(from, (event.client_x - client_x) / event.width)
  grips.pull(:pointer(event.id), hand, (event.y / event.height).clamp(0.0, 1.0))
  held = pinboard.board.slots[slot] else return
  if held.hold == :pinned and (hand - held.pitch).abs() > clear_pull {
    grips.let_go(:pointer(event.id))
    bead.say_pinned(slot)
  }
}

pub view Stage() {
  <section class="panel frame" aria-label="Pitch line">
    <div
      class={if listener.slot is some(slot) { "stage slot-{slot}" } else { "stage" }}
      tabindex="-1"
      on.pointerdown={drop_under(event)}
      on.pointermove={drag(event)}
      on.pointerup={grips.let_go(:pointer(event.id))}
      on.pointercancel={grips.let_go(:pointer(event.id))}
      on.keydown={bead_keys.heard_by_stage(event)}
    >
      <terrain.Hills/>
      <terrain.Valleys/>
      <keyboard.Marks/>
      <Arcs/>
      for holder, grip in grips.all key holder { <bead.Tether grip={grip}/> }
      <div class="beads">
        for slot, found in pinboard.board.slots key slot {
          if found is some(each) { <bead.OnRidge slot={slot} bead={each}/> }
        }
      </div>
    </div>
    <Caption/>
    <terrain.Ruler/>
    <Tray/>
  </section>
}

view Caption() {
  <div class="caption">
    <div>
      <h2>
        if listener.slot is some(slot) {
          "What " <span class="listener slot-{slot}">{bead.name_of(slot)}</span> " feels"
        } else {
          "What a new bead would feel"
        }
      </h2>
      <p class="hint" aria-live="polite">{coach.next?.hint else ""}</p>
    </div>
    <Meter/>
  </div>
}
