import json
import test_tabs { BrowserTab, css, open_tab, wait }
import ../helpers {
  Ear, capture, capture_and_keep, gong_notes, heard, key_notes, keys_heard, mute, notes_played,
  remove_scale, rename, scales_listed, tab_to,
}
import ../rules/names { Name }
import ../rules/pitch { Pitch }
import ../rules/scale { Scale }
import ../rules/voice { Voice }
import ../sound/speaker { Speaker }

with test_tabs, Speaker = Ear {}

// Strings and Gong are kept, and the latest capture is of Flute.
fn open_with_shelf() -> BrowserTab {
  tab = open_tab("/?beads=p0")
  tab.set_frame_rate(4)
  capture_and_keep(tab, "Strings")
  capture_and_keep(tab, "Gong")
  capture(tab, "Flute")
  wait(2s)
  tab
}

test "on a first visit there's nothing to choose or keep" {
  tab = open_tab("/")
  expect scales_listed(tab) == "" and tab.is_visible("Scales that you keep will be listed here.")
  expect tab.is_disabled("Keep")
}

test "keeping leaves the choice alone, and a kept scale plays in its own voice" {
  set_time_limit(120s)
  tab = open_with_shelf()
  expect scales_listed(tab) == "Latest capture*, Strings, Gong"
  expect notes_played(tab) == [0, 702, 888, 1200]
  tab.click("Choose Gong")
  expect notes_played(tab) == [0, 240, 335, 480, 720, 960, 1200, 1440]
  expect tab.count(css(".mark")) == 8 and tab.count(css(".mark[style*='24.44%']")) == 1
  tab.key_down("t")
  expect heard().map(tone => (Int(tone.pitch), tone.partials[1].level)) == [(0, 35), (720, 70)]
  tab.click("Keep")
  expect tab.is_visible("This scale is already on the shelf, as “Gong”.")
  expect scales_listed(tab) == "Latest capture, Strings, Gong*"
}

test "a held key moves to its new note, or falls silent if it has none" {
  set_time_limit(120s)
  tab = open_with_shelf()
  tab.click("Choose Gong")
  by_finger = each(false, true)
  if by_finger { tab.finger_down("Key T, G4 +20", 20.0, 20.0) } else { tab.key_down("t") }
  wait(1s)
  expect keys_heard() == [720]
  for (name, notes) in [("Strings", [498][..]), ("Latest capture", [])] {
    if by_finger {
      tab.finger_down("Choose {name}", 20.0, 15.0, finger: 2)
      tab.finger_up(finger: 2)
    } else {
      tab.click("Choose {name}")
    }

    expect keys_heard() == notes
  }
}

test "playing it through follows the choice, even partway" {
  set_time_limit(120s)
  tab = open_with_shelf()
  tab.click("Play it through")
  wait(340ms)
  expect keys_heard() == [702]
  tab.click("Choose Gong")
  for note in [240, 335, 480, 720, 960, 1200, 1440] {
    expect keys_heard() == [note]
    wait(240ms)
  }

  expect keys_heard() == []
}

test "only a capture that succeeds goes back to Latest capture" {
  set_time_limit(120s)
  tab = open_with_shelf()
  tab.click("Choose Gong")
  capture(tab, "Reed")
  expect scales_listed(tab) == "Latest capture*, Strings, Gong"
  tab.click("Choose Gong")
  tab.click("Remove Pearl")
  tab.click("Capture the valleys")
  expect scales_listed(tab) == "Latest capture, Strings, Gong*" and key_notes(tab) == gong_notes
}

test "tabs share the shelf, and each has its own choice through a reload" {
  set_time_limit(120s)
  tab = open_with_shelf()
  tab.click("Choose Gong")
  other = open_tab("/?beads=p0")
  expect scales_listed(other) == "Latest capture*, Strings, Gong"
  capture_and_keep(other, "Reed")
  wait(3s)
  expect scales_listed(tab) == "Latest capture, Strings, Gong*, Reed"
  mute(tab)
  tab.reload()
  expect scales_listed(tab) == "Latest capture, Strings, Gong*, Reed"
  expect key_notes(tab) == gong_notes
  expect scales_listed(other) == "Latest capture*, Strings, Gong, Reed"
}

test "the page says that a kept scale couldn't be saved, and saves it with the next" {
  set_time_limit(120s)
  tab = open_with_shelf()
  tab.set_storage_full(true)
  tab.click("Keep")
  wait(2s)
  expect tab.has_text(css(".alert"), "The shelf's latest changes couldn't be saved")
  tab.set_storage_full(false)
  capture_and_keep(tab, "Reed")
  wait(2s)
  expect tab.count(css(".alert")) == 0
  expect scales_listed(open_tab("/?beads=p0")) == "Latest capture*, Strings, Gong, Flute, Reed"
}

test "a name that's taken, blank or too long is refused, and a number that's freed is used again" {
  set_time_limit(120s)
  tab = open_with_shelf()
  mute(tab)
  tab.visit("/?beads=p400&voice=strings")
  capture_and_keep(tab, "Strings")
  for (typed, why) in [
    (" gong "[..], "Another kept scale is already called “Gong”."[..]),
    ("   ", "A name needs at least one character that isn't a space."),
    ("q".repeat(41), "A name can have up to 40 characters, and this has 41."),
  ] {
    rename(tab, "Strings 2", typed)
    expect tab.texts(css("dialog [role=alert]")) == [why]
    tab.click("Cancel")
    expect scales_listed(tab) == "Latest capture*, Strings, Gong, Strings 2"
  }

  rename(tab, "Strings 2", " Quince moon? ")
  rename(tab, "Gong", "GONG")
  mute(tab)
  tab.visit("/?beads=p700&voice=strings")
  capture_and_keep(tab, "Strings")
  expect scales_listed(tab) == "Latest capture*, Strings, GONG, Quince moon?, Strings 2"
  tab.click("Choose GONG")
  expect key_notes(tab) == gong_notes
}

test "typing a name plays no note and runs no shortcut" {
  set_time_limit(120s)
  tab = open_with_shelf()
  tab.click("Bell")
  tab.click("Rename Gong")
  calls = Speaker.play.calls.size
  tab.type("Name", "Quince moon?")
  tab.press("enter")
  expect Speaker.play.calls.size == calls and tab.is_visible("Mute")
  expect tab.count(css(".bead")) == 1 and tab.count(css("dialog")) == 0
  expect tab.is_visible("4 notes from Flute")
  expect scales_listed(tab) == "Latest capture*, Strings, Quince moon?"
}

test "removing asks first, and sends each tab that was playing the scale to Latest capture" {
  set_time_limit(120s)
  tab = open_with_shelf()
  tab.click("Choose Gong")
  other = open_tab("/?beads=p0")
  capture_and_keep(other, "Reed")
  other.click("Remove the scale Gong")
  other.click("Cancel")
  wait(3s)
  expect scales_listed(tab) == "Latest capture, Strings, Gong*, Reed"
  expect scales_listed(other) == "Latest capture*, Strings, Gong, Reed"
  remove_scale(other, "Gong")
  wait(1s)
  expect scales_listed(tab) == "Latest capture*, Strings, Reed"
  mute(other)
  expect notes_played(tab) == [0, 342, 435, 583, 725, 884, 1018, 1234, 1467]
  capture_and_keep(other, "Gong")
  wait(1s)
  expect scales_listed(tab) == "Latest capture*, Strings, Reed, Gong"
}

test "a scale that's removed while it's being renamed stays removed" {
  set_time_limit(120s)
  tab = open_with_shelf()
  tab.click("Rename Gong")
  other = open_tab("/?beads=p0")
  remove_scale(other, "Gong")
  wait(1s)
  tab.press("enter")
  expect tab.is_visible("Another tab has removed this scale.")
  tab.click("Cancel")
  wait(1s)
  expect scales_listed(other) == "Latest capture*, Strings"
}

test "the shelf works by keyboard, and the focus stays with it" {
  set_time_limit(120s)
  tab = open_with_shelf()
  tab.focus("Flute")
  tab_to(tab, "Keep")
  tab.press("enter")
  tab_to(tab, "Choose Flute")
  tab.press("space")
  tab_to(tab, "Rename Flute")
  for key in ["enter", "end", "s", "enter"] { tab.press(key) }
  expect scales_listed(tab) == "Latest capture, Strings, Gong, Flutes*"
  expect tab.is_focused("Rename Flutes")
  tab_to(tab, "Remove the scale Flutes")
  tab.press("enter")
  tab_to(tab, "Remove")
  tab.press("enter")
  expect scales_listed(tab) == "Latest capture*, Strings, Gong" and tab.is_focused(css(".scales"))
}

test "on a phone, each of thirty scales with the longest names can be reached and chosen" {
  set_time_limit(120s)
  tab = open_tab("/?beads=p0")
  tab.resize(390, 800)
  titles =
    List.filled_by(30, n => "{"W".repeat(39)}{"ABCDEFGHIJKLMNOPQRSTUVWXYZéñøß".chars.list()[n]}")
  for place, name in titles {
    scale = Scale.of([Pitch(place * 50)], 0, Voice.of(:gong)) else panic("one note is a scale")
    kept = shelf.Kept { place, name: Name(name), scale }
    tab.store_file("shelf/{shelf.id_of(scale)}", json.encode(kept))
  }

  tab.reload()
  expect tab.texts(css(".kept")) == titles
  for place, name in titles {
    tab.tap("Choose {name}")
    expect key_notes(tab) == pitch.note_name(Pitch(place * 50))
  }

  expect not tab.overflows_horizontally(css("html, .scales"))
  for control in ["Rename {titles[29]}", "Remove the scale {titles[29]}"] {
    tab.tap(control)
    expect not tab.overflows_horizontally(css("html, dialog"))
    tab.tap("Cancel")
  }
}
