import test_tabs { wait }
import ../helpers { Ear, heard, open_at_rest, pitches_heard }

with test_tabs, Speaker = Ear {}

test "the page is silent until it's touched, and then each bead hums at its pitch" {
  tab = open_at_rest()
  tab.press("tab")
  expect pitches_heard() == [] and Speaker.wake.calls.is_empty()
  tab.press_in("Amber bead", "right")
  expect pitches_heard() == [0, 884] and not Speaker.wake.calls.is_empty()
  tab.click("Remove Pearl")
  expect pitches_heard() == [884]
}

test "the beads hum in the voice that's chosen" {
  tab = open_at_rest()
  tab.click("Gong")
  wait(1s)
  expect heard().map(tone => (Int(tone.pitch), tone.partials[1].height)) == [(0, 720), (720, 720)]
}

test "once it's muted, only the button brings the sound back" {
  tab = open_at_rest()
  tab.click("Turn sound on")
  expect pitches_heard() == [0, 702]
  tab.click("Mute")
  tab.click("Amber bead")
  expect pitches_heard() == []
  tab.press_in("Turn sound on", "enter")
  expect pitches_heard() == [0, 702]
}

test "a hidden tab is silent" {
  tab = open_at_rest()
  tab.click("Turn sound on")
  tab.hide()
  expect pitches_heard() == []
  tab.show()
  expect pitches_heard() == [0, 702]
}
