import random
import test_tabs { BrowserTab, css, wait }
import ../helpers { Ear, beads_shown, grab, notes_played, open_at_rest, pitch_of, x_at }
import ../sound/speaker { Speaker }

with test_tabs, Speaker = Ear {}

fn take_hold(tab: BrowserTab, name: Str, finger: Int = 1) {
  tab.finger_down("{name} bead", 23.0, 23.0, finger)
}

fn drag_to(tab: BrowserTab, name: Str, to: Int, finger: Int = 1) {
  take_hold(tab, name, finger)
  tab.finger_move(css(".stage"), x_at(tab, to), 120.0, finger)
  wait(500ms)
}

// Each bead in the tray's order, as in "pinned held loose".
fn holds(tab: BrowserTab) -> Text {
  tab.texts(css(".reading strong"))
    .map(name => {
      classes = tab.attribute(css("[aria-label='{name} bead']"), "class") else ""
      Text(["pinned", "held"].first_where(hold => classes.contains(hold)) else "loose")
    })
    .join(" ")
}

test "Space pins the bead under a finger, and not the one that was tapped before" {
  set_time_limit(120s)
  tab = open_at_rest("/?beads=p0_p450_702", has_touch: true, frame_rate: 4)
  if each(true, false) { tab.tap("Amber bead") }
  wait(1s)

  // Sky lags behind the finger on this climb.
  drag_to(tab, "Sky", 620)
  on_hill = pitch_of(tab, "Sky")
  tab.press("space")
  tab.finger_up()
  wait(1s)
  expect holds(tab) == "pinned pinned pinned" and 600 < on_hill < 680
  expect ["Pearl", "Amber", "Sky"].map(name => pitch_of(tab, name)) == [0, 450, on_hill]
}

test "Space pins the bead under a finger, and doesn't press Capture again" {
  set_time_limit(120s)
  tab = open_at_rest("/?beads=p0_386_702", has_touch: true, frame_rate: 4)
  tab.tap("Capture the valleys")
  wait(4s)
  notes = [0, 193, 386, 702, 772, 884, 969, 1088, 1200, 1270, 1467, 1586]
  expect notes_played(tab) == notes
  drag_to(tab, "Amber", 400)
  tab.press("space")
  tab.finger_up()
  wait(4s)
  expect holds(tab) == "pinned pinned loose" and notes_played(tab) == notes
}

test "Space pins the second of two held beads, and leaves the first in the hand" {
  set_time_limit(120s)
  tab = open_at_rest("/?beads=p0_386_702", has_touch: true, frame_rate: 4)
  take_hold(tab, "Sky")
  take_hold(tab, "Amber", finger: 2)
  tab.press("space")
  expect holds(tab) == "pinned pinned held"
}

test "a second finger on a bead takes it over from the first" {
  set_time_limit(120s)
  tab = open_at_rest("/?beads=700", has_touch: true, frame_rate: 4)
  take_hold(tab, "Pearl")
  take_hold(tab, "Pearl", finger: 2)
  tab.finger_move(css(".stage"), x_at(tab, 300), 120.0)
  tab.finger_up()
  expect holds(tab) == "held" and beads_shown(tab) == "Pearl 700"
  tab.finger_move(css(".stage"), x_at(tab, 1000), 120.0, finger: 2)
  tab.finger_up(finger: 2)
  expect holds(tab) == "loose" and beads_shown(tab) == "Pearl 1000"
}

// All that a stray press could change, apart from the beads.
fn rest_of(tab: BrowserTab) -> Text {
  shown = tab.texts(css(".voice-name, output, .summary, .key, .scales li, .toast, dialog, .row"))
  "{shown.join("|")} {tab.count(css(".key.down, input:checked, [aria-pressed='true']:not(.icon)"))}"
}

const controls: List<Text> = [
  "Pearl bead",
  "Amber bead",
  "Pin Pearl",
  "Pin Sky",
  "Remove Amber",
  "Drop a bead",
  "Bell",
  "Overtone 2",
  "Capture the valleys",
  "Key Q, C4",
  "Beads hum",
  "Keep",
  "Mute",
  "Help",
]

type Focused = before_taking | while_holding | with_space_down

test "Space pins the held bead and does nothing else, whatever has the focus and since when" {
  set_time_limit(120s)
  (focused, by_finger) = (each(Focused.all), each(true, false))
  tab = open_at_rest("/?beads=p0_p450_702", has_touch: true, frame_rate: 4)
  tab.press("c")
  tab.click("Reed")
  wait(4s)
  before = rest_of(tab)
  for control in controls {
    // On a bead, Space would act as it went down.
    if focused == :with_space_down and control.ends_with("bead") { continue }
    if focused != :while_holding { tab.focus(control) }
    if focused == :with_space_down { tab.key_down("space") }
    if by_finger { take_hold(tab, "Sky") } else { grab(tab, "Sky") }
    if focused == :with_space_down { tab.key_up("space") }
    if focused == :while_holding { tab.focus(control) }
    tab.press("ctrl+space")
    expect holds(tab) == "pinned pinned held"
    at = pitch_of(tab, "Sky")
    tab.key_down("space")
    tab.key_repeat("space")
    tab.key_up("space")
    expect rest_of(tab) == before
    if by_finger { tab.finger_up() } else { tab.pointer_up() }
    expect holds(tab) == "pinned pinned pinned" and pitch_of(tab, "Sky") == at
    tab.click("Pin Sky")
  }
}

test "each press of a key goes to the last taken of the beads that are still held" {
  set_time_limit(120s)
  var rng = random.new(u64(each(1..=5)))
  tab = open_at_rest("/?beads=p0_386_702_1200_1586", has_touch: true, frame_rate: 4)
  var model: List<Text> = ["pinned", "held", "held", "held", "held"]
  var taken = [1, 2, 3, 4][..].map(slot => slot)
  rng.shuffle(edit taken)
  tab.focus("Pearl bead")
  for slot in taken { take_hold(tab, name_of(Slot(slot)), finger: slot) }
  lifted = taken.remove(rng.below(taken.size))
  tab.finger_up(finger: lifted)
  model[lifted] = "loose"
  for slot in taken.reversed() {
    key = ["space", "enter", "delete"][rng.below(3)]
    tab.key_down(key)
    tab.key_repeat(key)
    tab.key_up(key)
    model[slot] = if key == "delete" { "" } else { "pinned" }
    expect holds(tab) == model.filter(hold => hold != "").join(" ")
  }
}

test "a bead that Shift holds stays held until a later one takes the arrows" {
  set_time_limit(120s)
  tab = open_at_rest("/?beads=p0_386_702_1200", has_touch: true, frame_rate: 4)
  tab.focus("Amber bead")
  tab.key_down("shift")
  tab.press("right")
  take_hold(tab, "Sky")
  tab.press("space")
  expect holds(tab) == "pinned held pinned loose"
  take_hold(tab, "Rose", finger: 2)
  for _ in 0..10 { tab.press("right") }
  expect holds(tab) == "pinned loose pinned held" and pitch_of(tab, "Rose") > 1200
  tab.key_up("shift")
  expect holds(tab) == "pinned loose pinned loose"
}

test "a finger on a pinned bead gives it the keys, unless another bead is held" {
  set_time_limit(120s)
  is_holding = each(true, false)
  tab = open_at_rest("/?beads=p0_p450_702", has_touch: true, frame_rate: 4)
  tab.focus("Amber bead")
  if is_holding { take_hold(tab, "Sky", finger: 2) }
  take_hold(tab, "Pearl")
  tab.press("space")
  expect holds(tab) == if is_holding { "pinned pinned pinned" } else { "loose pinned loose" }
}

test "a dialog keeps its keys while a bead is held" {
  set_time_limit(120s)
  tab = open_at_rest("/?beads=p0_702", has_touch: true, frame_rate: 4)
  take_hold(tab, "Amber")
  tab.press("?")
  tab.press("delete")
  tab.press_in("Close", "space")
  expect tab.count(css("dialog[open]")) == 0 and holds(tab) == "pinned held"
}
