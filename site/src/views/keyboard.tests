import test_tabs { BrowserTab, css, open_tab, role, wait }
import ../helpers { Ear, Player, heard, open_at_rest, open_with_scale, pitches_heard, tab_to }
import ../sound/speaker { Speaker }

with test_tabs, Speaker = Ear {}

const just_intonation = "1:1 7:6 6:5 5:4 4:3 7:5 3:2 5:3 7:4 2:1 7:3 5:2"

fn intervals(tab: BrowserTab) -> Text { tab.texts(css(".key strong")).join(" ") }

test "a capture gives each valley a key, and marks it on the line" {
  tab = open_with_scale("Flute")
  expect tab.texts(css(".key .letter")) == ["Q", "W", "E", "R"]
  expect intervals(tab) == "1:1 3:2 888¢ 2:1"
  expect tab.texts(css(".key .note")) == ["C4", "G4 +2", "A4 −12", "C5"]
  expect tab.count(css(".unused")) == 8 and tab.is_visible("4 notes from Flute")
  expect tab.count(css(".mark")) == 4 and tab.count(css(".mark[style*='50.11%']")) == 1
}

test "a new scale plays itself through, from the bottom up" {
  tab = open_with_scale("Strings")
  tab.click("Flute")
  tab.click("Capture the valleys")
  wait(100ms)
  for expected in [[0], [702], [888], [1200]] {
    expect pitches_heard() == expected
    wait(240ms)
  }

  expect pitches_heard() == []
}

test "the top row of letters plays chords, for as long as they're held" {
  tab = open_with_scale("Strings")
  for key in ["q", "r", "u", "]"] { tab.key_down(key) }
  wait(1s)
  expect pitches_heard() == [0, 386, 702, 1586] and tab.count(css(".key.down")) == 4
  tab.key_up("r")
  expect pitches_heard() == [0, 702, 1586]
}

test "every note of a full scale is drawn, and is played by its letter and by its button" {
  set_time_limit(120s)
  tab = open_with_scale("Strings")
  notes = [0, 267, 316, 386, 498, 583, 702, 884, 969, 1200, 1467, 1586]
  letters: List<Text> = ["Q", "W", "E", "R", "T", "Y", "U", "I", "O", "P", "[", "]"]
  expect notes.size == scale.key_count and tab.texts(css(".key .letter")) == letters
  for key, note in notes {
    tab.press(letters[key].lower_ascii())
    expect pitches_heard() == [note]
    wait(1s)
    tab.click(css(".key:nth-child({key + 1})"))
    expect pitches_heard() == [note]
    wait(1s)
  }
}

test "a quick tap is still heard, by the mouse or by Enter" {
  tab = open_with_scale("Strings")
  tab.click("Key R, E4 −14")
  expect pitches_heard() == [386]
  wait(1s)
  tab.press_in("Key P, C5", "enter")
  expect pitches_heard() == [1200]
  wait(1s)
  expect pitches_heard() == []
}

test "a key stops when the mouse slides off it, unless it's also held from the keyboard" {
  set_time_limit(120s)
  tab = open_with_scale("Strings")
  tab.key_down("q")
  for label in ["Key Q, C4", "Key P, C5"] {
    tab.hover(label)
    tab.pointer_down()
    tab.hover(css("h1"))
    wait(1s)
    expect pitches_heard() == [0]
    tab.pointer_up()
  }
}

test "a key with no valley, and a browser's shortcut, play nothing" {
  tab = open_with_scale("Flute")
  tab.press("t")
  tab.press("ctrl+e")
  expect pitches_heard() == []
}

test "Command lets go of every key, and they can be played again" {
  tab = open_with_scale("Strings", "/?beads=p0&voice=strings")
  for key in ["q", "u"] { tab.key_down(key) }
  wait(1s)
  expect pitches_heard() == [0, 702] and tab.count(css(".key.down")) == 2
  tab.press("meta")
  expect pitches_heard() == [] and tab.count(css(".key.down")) == 0
  for key in ["q", "u"] { tab.key_up(key) }
  tab.key_down("q")
  wait(1s)
  expect pitches_heard() == [0] and tab.texts(css(".key.down .letter")) == ["Q"]
}

test "a held key doesn't stick when the tab is left" {
  tab = open_with_scale("Flute")
  tab.key_down("w")
  tab.hide()
  wait(1s)
  tab.show()
  expect pitches_heard() == []
}

test "the scale outlasts every change but another capture" {
  tab = open_with_scale("Strings")
  tab.click("Reed")
  tab.type("Stretch them all", "1300")
  tab.click("Drop a bead")
  tab.click("Remove Pearl")
  wait(2s)
  expect intervals(tab) == just_intonation
  tab.reload()
  expect intervals(tab) == just_intonation and tab.is_visible("12 notes from Strings")
  tab.click("Gong")
  tab.click("Capture the valleys")
  expect intervals(tab) != just_intonation and tab.has_text(css(".summary"), "from Gong")
}

test "C captures once however long it's held, and copying with it doesn't capture" {
  set_time_limit(120s)
  tab = open_at_rest()
  tab.key_down("c")
  tab.click("Gong")
  tab.key_repeat("c")
  tab.key_up("c")
  for key in ["ctrl+c", "meta+c"] { tab.press(key) }
  expect intervals(tab) == just_intonation and tab.is_visible("12 notes from Strings")
}

test "capturing level ground is refused, and keeps the old scale" {
  tab = open_with_scale("Strings")
  tab.click("Remove Pearl")
  tab.click("Capture the valleys")
  expect tab.is_visible("There are no valleys to capture. Pin a bead, and it will make some.")
  expect intervals(tab) == just_intonation
}

test "the keys keep their voice, unless they're asked to use the current one" {
  tab = open_with_scale("Strings")
  tab.click("Gong")
  tab.key_down("u")
  expect heard().map(tone => (Int(tone.pitch), tone.partials[1].height)) == [(702, 1200)]
  tab.click("Keys use the current voice")
  expect heard().map(tone => (Int(tone.pitch), tone.partials[1].height)) == [(702, 720)]
}

test "a capture can still be played if there's no room to save it" {
  tab = open_at_rest()
  tab.set_storage_full(true)
  tab.click("Capture the valleys")
  wait(4s)
  expect intervals(tab) == just_intonation
  expect tab.has_text(
    css(".toast[data-kind=error]"),
    "This capture couldn't be saved on this device",
  )
}

test "two tabs share the latest capture, and nothing else that either does changes it" {
  first = open_with_scale("Strings")
  second = open_tab("/?beads=p100&voice=flute")
  expect intervals(second) == just_intonation
  first.click("Gong")
  second.click("Capture the valleys")
  first.click("Drop a bead")
  wait(1s)
  expect intervals(first) == "1:1 3:2 888¢ 2:1" and intervals(second) == intervals(first)
  expect first.texts(css(".key .note")) == ["C♯4", "A♭4 +2", "B♭4 −12", "C♯5"]
}

test "a saved scale that isn't in rising order is ignored" {
  tab = open_with_scale("Flute")
  saved = tab.stored(:unsent, "scale") else ""
  expect saved.contains("[0,702,888,1200]")
  tab.store(:unsent, "scale", saved.replace("702,888", "888,702"))
  tab.reload()
  expect intervals(tab) == "" and tab.is_disabled("Play it through")
}

test "a saved scale can be played straight after a reload, with only the keyboard" {
  tab = open_with_scale("Flute")
  tab.reload()
  wait(2s)
  tab.press_in("Key R, C5", "enter")
  expect pitches_heard() == [0, 702, 1200]
}

test "a key that a capture takes from under the mouse doesn't come back stuck down" {
  set_time_limit(120s)
  tab = open_with_scale("Strings")
  tab.click("Flute")
  tab.hover("Key P, C5")
  tab.pointer_down()
  tab.press("c")
  tab.pointer_up()
  tab.click("Strings")
  tab.press("c")
  wait(4s)
  expect pitches_heard() == []
}

type Interruption = shorter_scale | other_tab | help

test "no key is down once it's let go, whatever held it and whatever happened meanwhile" {
  set_time_limit(120s)
  player = each(Player.all)
  tab = open_with_scale("Flute")
  tab.set_frame_rate(4)
  flute = tab.stored(:unsent, "scale")
  tab.click("Strings")
  tab.press("c")
  for interruption in Interruption.all {
    tab.click("Flute")
    player.press(tab, :p)
    expect pitches_heard().has(1200)
    match interruption {
      :shorter_scale => tab.press("c")
      :other_tab => tab.store(:unsent, "scale", flute)
      :help => tab.press("?")
    }

    wait(250ms)
    player.let_go(tab, :p)
    if interruption == :help { tab.click("Close") }
    tab.click("Strings")
    tab.press("c")
    wait(4s)
    expect pitches_heard() == [] and tab.count(css(".key.down")) == 0
  }
}

test "the keyboard brings up the tip on the switch for the keys' voice" {
  tab = open_at_rest()
  tab_to(tab, "Keys use the current voice")
  wait(1s)
  expect tab.texts(role(:tooltip)) == ["Hear how the scale suits a voice that it wasn't made for"]
}
