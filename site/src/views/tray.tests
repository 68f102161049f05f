import test_tabs { BrowserTab, css, wait }
import ../helpers { Ear, grab, is_pinned, open_at_rest, pitch_of, point_at, valleys, x_at }
import ../sound/speaker { Speaker }

with test_tabs, Speaker = Ear {}

test "the tray names each bead's note, and pins and unpins it" {
  tab = open_at_rest()
  expect tab.texts(css(".reading span")) == ["C4", "G4 +2"]
  expect not is_pinned(tab, "Amber")
  tab.click("Pin Amber")
  tab.press_in("Amber bead", "right")
  expect is_pinned(tab, "Amber") and pitch_of(tab, "Amber") == 702
  tab.click("Pin Amber")
  tab.press_in("Amber bead", "right")
  expect tab.texts(css(".reading span")) == ["C4", "A4 −16"]
}

test "the button drops beads until the line is full" {
  tab = open_at_rest()
  for _ in 0..4 { tab.click("Drop a bead") }
  expect tab.texts(css(".reading strong")) == ["Pearl", "Amber", "Sky", "Rose", "Lime", "Violet"]
  expect not tab.is_visible("Drop a bead")
  tab.click("Remove Sky")
  expect tab.is_visible("Drop a bead") and not tab.is_visible("Sky bead")
}

// The totals come from the formula, worked out in Python.
test "the meter gives the total roughness, and an empty line has none" {
  tab = open_at_rest()
  expect tab.texts(css(".total")) == ["0.74"]
  for _ in 0..2 { tab.press_in("Amber bead", "left") }
  expect tab.texts(css(".total")) == ["1.53"]
  tab.click("Remove Amber")
  tab.click("Remove Pearl")
  wait(1s)
  expect tab.texts(css(".total")) == ["0.00"] and valleys(tab) == ""
}

// `can_settle` would keep its claim if it always said yes, and the page would then never rest.
test "the page stops rolling once its beads are at rest, and starts again when the ground moves" {
  tab = open_at_rest()
  expect tab.count(css(".total.rolling")) == 0
  tab.click("Gong")
  expect tab.count(css(".total.rolling")) == 1
  wait(2s)
  expect tab.count(css(".total.rolling")) == 0
}

// Opens the page on a phone, where the first finger drags Amber up the hill near 110 cents.
fn hold_amber_on_a_hill() -> BrowserTab {
  tab = open_at_rest(size: (390, 800), has_touch: true)
  tab.finger_down("Amber bead", 23.0, 23.0)
  tab.finger_move(css(".stage"), x_at(tab, 110), 120.0)
  wait(200ms)
  expect 100 < pitch_of(tab, "Amber") < 140
  tab
}

test "a second finger pins the bead that the first is holding, and one finger unpins it" {
  set_time_limit(120s)
  tab = hold_amber_on_a_hill()
  on_hill = pitch_of(tab, "Amber")
  tab.finger_down("Pin Amber", 12.0, 12.0, finger: 2)
  tab.finger_up(finger: 2)
  tab.finger_up()
  wait(2s)
  expect is_pinned(tab, "Amber") and pitch_of(tab, "Amber") == on_hill
  tab.tap("Pin Amber")
  wait(2s)
  expect not is_pinned(tab, "Amber") and pitch_of(tab, "Amber") != on_hill
}

type Holder = finger | mouse | shift

// A browser sends a click for a lone finger's tap, but not for one of two.
test "each press of a pin button counts once, whatever holds the bead and whichever lets go first" {
  set_time_limit(120s)
  (holder, holder_goes_first) = (each(Holder.all), each(false, true))
  tab = if holder == :finger { hold_amber_on_a_hill() } else { open_at_rest() }
  if holder == :mouse {
    grab(tab, "Amber")
    point_at(tab, 110)
  } else if holder == :shift {
    tab.focus("Amber bead")
    tab.key_down("shift")
    for _ in 0..10 { tab.press("right") }
  }

  wait(200ms)
  on_hill = pitch_of(tab, "Amber")
  tab.finger_down("Pin Amber", 12.0, 12.0, finger: 2)
  if not holder_goes_first { tab.finger_up(finger: 2) }
  match holder {
    :finger => tab.finger_up()
    :mouse => tab.pointer_up()
    :shift => tab.key_up("shift")
  }

  wait(100ms)
  if holder_goes_first { tab.finger_up(finger: 2) }
  wait(1s)
  expect is_pinned(tab, "Amber") and pitch_of(tab, "Amber") == on_hill
  tab.press_in("Pin Amber", "enter")
  expect not is_pinned(tab, "Amber")
  tab.tap("Pin Amber")
  expect is_pinned(tab, "Amber")
  tab.click("Pin Amber")
  expect not is_pinned(tab, "Amber") and is_pinned(tab, "Pearl")
}
