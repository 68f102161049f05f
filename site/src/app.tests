import test_tabs { css, open_tab, wait }
import ./helpers {
  Ear, beads_shown, grab, keys_heard, open_at_rest, pitch_of, pitches_heard, point_at, valleys,
}

with test_tabs, Speaker = Ear {}

test "the page opens with a bead that rolls down to a pure fifth" {
  tab = open_tab("/")
  expect pitch_of(tab, "Amber") < 650
  wait(2s)
  expect (pitch_of(tab, "Pearl"), pitch_of(tab, "Amber")) == (0, 702)
  expect valleys(tab) == "1:1 7:6 6:5 5:4 4:3 7:5 3:2 5:3 7:4 2:1 7:3 5:2"
}

test "the example in README.md runs as shown" {
  set_time_limit(120s)
  tab = open_at_rest()
  expect beads_shown(tab) == "Pearl p0, Amber 702" and tab.texts(css(".interval")) == ["3:2"]
  grab(tab, "Amber")
  point_at(tab, 400)
  tab.pointer_up()
  wait(2s)
  expect beads_shown(tab) == "Pearl p0, Amber 386" and tab.texts(css(".interval")) == ["5:4"]
  expect tab.texts(css(".reading span")) == ["C4", "E4 −14"]
  tab.click("Capture the valleys")
  expect tab.is_visible("12 notes from Strings")
  wait(4s)
  for key in ["q", "r", "u"] { tab.key_down(key) }
  expect keys_heard() == [0, 386, 702]
}

// The heights come from the formula, worked out in Python. The roughest interval is 4.37 and the
// smoothest 0.10, and they're drawn at 300 and 820.
test "the ridge is the roughness of each interval, and a bead sits on it" {
  tab = open_at_rest()
  ridge = tab.attribute(css(".ridge"), "d") else ""
  for point in ["300,318", "800,579", "902,743", "1400,820"] { expect ridge.contains(" {point} ") }
  style = tab.attribute("Amber bead", "style") else ""
  expect style.contains("left: 50.11%") and style.contains("top: 74.3%")
}

test "the hints follow what has been tried, in whatever order" {
  tab = open_at_rest()
  expect tab.has_text(css(".hint"), "Drag a loose bead")
  tab.press_in("Pearl bead", "right")
  tab.click("Bell")
  tab.click("Strings")
  expect tab.has_text(css(".hint"), "Drag a loose bead")
  tab.press_in("Amber bead", "right")
  expect tab.has_text(css(".hint"), "drop another bead")
  tab.press("n")
  expect tab.has_text(css(".hint"), "Capture the valleys")
  tab.press("c")
  expect not tab.has_text(css(".hint"), "Capture the valleys")
}

test "the caption says whose landscape it is" {
  tab = open_at_rest()
  tab.click("Drop a bead")
  expect tab.texts(css(".caption h2")) == ["What Sky feels"]
  tab.click("Pin Sky")
  expect tab.texts(css(".caption h2")) == ["What a new bead would feel"]
  tab.focus("Amber bead")
  tab.focus("Pearl bead")
  expect tab.texts(css(".caption h2")) == ["What Amber feels"]
}

test "the shortcuts do what the help says" {
  tab = open_at_rest()
  tab.press("?")
  expect tab.is_visible("Why notes attract") and tab.is_visible("Turn the sound on or off")
  expect tab.has_text(css(".help"), "also by its place on a US keyboard")
  expect tab.has_text(css(".help"), "tap its pin button with another finger")
  for control in [
    "Piano tuning puts each bead on its nearest piano key",
    "Keep copies",
    "renames it",
    "removes it",
    "Copy scale link",
    "From and a higher To",
  ] {
    expect tab.has_text(css(".help"), control)
  }

  tab.click("Close")
  tab.press("m")
  expect pitches_heard() == [0, 702]
  tab.press_in("Amber bead", "m")
  expect pitches_heard() == []
  tab.press("c")
  expect tab.count(css(".key")) == 12
  for _ in 0..5 { tab.press("n") }
  expect tab.count(css(".bead")) == 6
  expect tab.is_visible("The line holds 6 beads. Remove one to drop another.")
}

test "a key that's let go while the help is open stops sounding" {
  tab = open_at_rest()
  tab.press("c")
  tab.key_down("q")
  tab.click("Help")
  tab.key_up("q")
  wait(4s)
  expect pitches_heard() == [0, 702]
}

test "whatever has a tip can take the focus, or else holds a control with a tip of its own" {
  tab = open_at_rest()
  tab.press("c")
  expect tab.count(css("[data-tip]")) > 0
  expect tab.count(css("[data-tip]:not(button, input, label)")) == 0
  expect tab.count(css("label[data-tip]")) == tab.count(css("label[data-tip] input[data-tip]"))
}

test "the page fits a phone" {
  set_time_limit(120s)
  tab = open_at_rest()
  tab.resize(360, 740)
  for key in ["n", "n", "n", "n", "c"] { tab.press(key) }
  expect not tab.overflows_horizontally(css("html"))
}

test "beads at the ends of the line don't widen the page, at any width" {
  set_time_limit(120s)
  tab = open_tab("/?beads=p-200_p1570_p1600")
  tab.press("m")
  for width in [360, 699, 700, 959, 960, 1280] {
    tab.resize(width, 740)
    expect not tab.overflows_horizontally(css("html"))
  }
}
