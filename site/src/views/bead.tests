import test_tabs { BrowserTab, css, open_blank_tab, wait }
import ../helpers { Ear, notes_played, pitch_of, x_at }
import ../sound/speaker { Speaker }

with test_tabs, Speaker = Ear {}

fn open_touch_screen(link_beads: Str) -> BrowserTab {
  tab = open_blank_tab()
  tab.add_touch_screen()
  tab.visit("/?beads={link_beads}&voice=strings")
  tab.set_frame_rate(10)
  wait(1s)
  tab
}

fn take_hold(tab: BrowserTab, name: Str, finger: Int = 1) {
  tab.finger_down("{name} bead", 23.0, 23.0, finger)
}

fn drag_to(tab: BrowserTab, name: Str, to: Int, finger: Int = 1) {
  take_hold(tab, name, finger)
  tab.finger_move(css(".stage"), x_at(tab, to), 120.0, finger)
  wait(200ms)
}

// Each bead in the tray's order, as in "pinned held loose".
fn holds(tab: BrowserTab) -> Text {
  var found = List<Text>()
  for slot in 0..beads.slot_count {
    if tab.count(css("#bead-{slot}")) == 0 { continue }
    kind = ["pinned", "held"].first_where(it => tab.count(css("#bead-{slot}.{it}")) == 1)
    found.push(kind else "loose")
  }

  found.join(" ")
}

test "Space pins the bead under a finger, and not the one that was tapped before" {
  set_time_limit(120s)
  tab = open_touch_screen("p0_p450_702")
  if each(true, false) { tab.tap("Amber bead") }
  wait(1s)
  drag_to(tab, "Sky", 640)
  on_hill = pitch_of(tab, "Sky")
  tab.press("space")
  tab.finger_up()
  wait(1s)
  expect holds(tab) == "pinned pinned pinned" and 600 < on_hill < 680
  expect ["Pearl", "Amber", "Sky"].map(name => pitch_of(tab, name)) == [0, 450, on_hill]
}

test "Space pins the bead under a finger, and doesn't press Capture again" {
  set_time_limit(120s)
  tab = open_touch_screen("p0_386_702")
  tab.tap("Capture the valleys")
  wait(4s)
  notes = [0, 193, 386, 702, 772, 884, 969, 1088, 1200, 1270, 1467, 1586]
  expect notes_played(tab) == notes
  drag_to(tab, "Amber", 400)
  tab.press("space")
  tab.finger_up()
  wait(4s)
  expect holds(tab) == "pinned pinned loose" and notes_played(tab) == notes
}

test "Space pins the second of two held beads, and leaves the first in the hand" {
  set_time_limit(120s)
  tab = open_touch_screen("p0_386_702")
  take_hold(tab, "Sky")
  take_hold(tab, "Amber", finger: 2)
  tab.press("space")
  expect holds(tab) == "pinned pinned held"
}
