import test_tabs { BrowserTab, css, open_tab, wait }
import ../helpers {
  Ear, capture, capture_and_keep, gong_notes, heard, key_notes, keys_heard, notes_played,
  scales_listed,
}
import ../sound/speaker { Speaker }

with test_tabs, Speaker = Ear {}

// Strings and Gong are kept, and the latest capture is of Flute.
fn open_with_shelf() -> BrowserTab {
  tab = open_tab("/?beads=p0")
  tab.set_frame_rate(4)
  capture_and_keep(tab, "Strings")
  capture_and_keep(tab, "Gong")
  capture(tab, "Flute")
  wait(2s)
  tab
}

// A page that's silent has nothing to tell the Ear as it's left.
fn mute(tab: BrowserTab) {
  if tab.is_visible("Mute") { tab.click("Mute") }
}

test "on a first visit there's nothing to choose or keep" {
  tab = open_tab("/")
  expect scales_listed(tab) == "" and tab.is_visible("Scales that you keep will be listed here.")
  expect tab.is_disabled("Keep")
}

test "keeping leaves the choice alone, and a kept scale plays in its own voice" {
  set_time_limit(120s)
  tab = open_with_shelf()
  expect scales_listed(tab) == "Latest capture*, Strings, Gong"
  expect notes_played(tab) == [0, 702, 888, 1200]
  tab.click("Choose Gong")
  expect notes_played(tab) == [0, 240, 335, 480, 720, 960, 1200, 1440]
  expect tab.count(css(".mark")) == 8 and tab.count(css(".mark[style*='24.44%']")) == 1
  tab.key_down("t")
  expect heard().map(tone => (Int(tone.pitch), tone.partials[1].level)) == [(0, 35), (720, 70)]
  tab.click("Keep")
  expect tab.is_visible("This scale is already on the shelf, as “Gong”.")
  expect scales_listed(tab) == "Latest capture, Strings, Gong*"
}

test "a held key moves to its new note, or falls silent if it has none" {
  set_time_limit(120s)
  tab = open_with_shelf()
  tab.click("Choose Gong")
  by_finger = each(false, true)
  if by_finger { tab.finger_down("Key T, G4 +20", 20.0, 20.0) } else { tab.key_down("t") }
  wait(1s)
  expect keys_heard() == [720]
  for (name, notes) in [("Strings", [498][..]), ("Latest capture", [])] {
    if by_finger {
      tab.finger_down("Choose {name}", 20.0, 15.0, finger: 2)
      tab.finger_up(finger: 2)
    } else {
      tab.click("Choose {name}")
    }

    expect keys_heard() == notes
  }
}

test "playing it through follows the choice, even partway" {
  set_time_limit(120s)
  tab = open_with_shelf()
  tab.click("Play it through")
  wait(340ms)
  expect keys_heard() == [702]
  tab.click("Choose Gong")
  for note in [240, 335, 480, 720, 960, 1200, 1440] {
    expect keys_heard() == [note]
    wait(240ms)
  }

  expect keys_heard() == []
}

test "only a capture that succeeds goes back to Latest capture" {
  set_time_limit(120s)
  tab = open_with_shelf()
  tab.click("Choose Gong")
  capture(tab, "Reed")
  expect scales_listed(tab) == "Latest capture*, Strings, Gong"
  tab.click("Choose Gong")
  tab.click("Remove Pearl")
  tab.click("Capture the valleys")
  expect scales_listed(tab) == "Latest capture, Strings, Gong*" and key_notes(tab) == gong_notes
}

test "tabs share the shelf, and each has its own choice through a reload" {
  set_time_limit(120s)
  tab = open_with_shelf()
  tab.click("Choose Gong")
  other = open_tab("/?beads=p0")
  expect scales_listed(other) == "Latest capture*, Strings, Gong"
  capture_and_keep(other, "Reed")
  wait(3s)
  expect scales_listed(tab) == "Latest capture, Strings, Gong*, Reed"
  mute(tab)
  tab.reload()
  expect scales_listed(tab) == "Latest capture, Strings, Gong*, Reed"
  expect key_notes(tab) == gong_notes
  expect scales_listed(other) == "Latest capture*, Strings, Gong, Reed"
}

test "the page says that a kept scale couldn't be saved, and saves it with the next" {
  set_time_limit(120s)
  tab = open_with_shelf()
  tab.set_storage_full(true)
  tab.click("Keep")
  wait(2s)
  expect tab.has_text(css(".alert"), "The shelf's latest changes couldn't be saved")
  tab.set_storage_full(false)
  capture_and_keep(tab, "Reed")
  wait(2s)
  expect tab.count(css(".alert")) == 0
  expect scales_listed(open_tab("/?beads=p0")) == "Latest capture*, Strings, Gong, Flute, Reed"
}
