import test_tabs { BrowserTab, css, open_tab, wait }
import ../helpers { Ear, capture, key_notes, scales_listed, tab_to }
import ../sound/speaker { Speaker }

with test_tabs, Speaker = Ear {}

fn open_with_capture(beads: Str, preset: Str) -> BrowserTab {
  tab = open_tab("/?beads={beads}")
  tab.set_frame_rate(4)
  capture(tab, preset)
  tab
}

// The file's name, and then its text.
fn download(tab: BrowserTab) -> (Text, Text) {
  tab.click("Download")
  file = tab.downloads().last() else panic("nothing was downloaded")
  (file.name, file.text())
}

fn file_of(name: Str, hertz: Str, lines: Str) -> (Text, Text) {
  ("{name}.scl", "! 1/1 = {hertz} Hz\nScale: {name}\n{lines.replace(" ", "\n")}\n")
}

fn span_shown(tab: BrowserTab) -> List<Text> {
  notes = tab.texts(css(".key .note"))
  ["From", "To"].map(label => notes[tab.value(label).to_int() else panic("it's a key's number")])
}

test "on a first visit there's nothing to export" { expect open_tab("/").is_disabled("Export") }

test "an export starts from the root and its octave" {
  tab = open_with_capture("p0", "Gong")
  tab.click("Export")
  expect span_shown(tab) == ["C4", "C5"] and tab.is_visible("6 notes, repeating every 1200¢.")
  expect download(tab)
    == (
      "Gong.scl",
      "! 1/1 = 261.626 Hz\nScale: Gong\n6\n240.0\n335.0\n480.0\n720.0\n960.0\n1200.0\n",
    )
  expect tab.count(css("dialog")) == 0
}

test "with no key at the octave, it starts from the lowest and highest keys" {
  tab = open_with_capture("p0", "Reed")
  tab.click("Export")
  expect download(tab)
    == file_of("Reed", "261.626", "8 342.0 435.0 583.0 725.0 884.0 1018.0 1234.0 1467.0")
}

test "the octave is that of the scale's own voice, and one note can't be exported" {
  set_time_limit(120s)
  tab = open_with_capture("p0", "Strings")
  tab.type("Stretch them all", "1260")
  tab.click("Capture the valleys")
  tab.click("Keep")
  tab.click("Flute")
  tab.click("Keys use the current voice")
  tab.click("Choose Reshaped strings")
  tab.click("Export")
  notes = "9 280.0 332.0 405.0 523.0 612.0 737.0 928.0 1017.0 1260.0"
  expect download(tab) == file_of("Reshaped strings", "261.626", notes)

  for control in ["Overtone 1", "Overtone 2", "Capture the valleys", "Keep", "Copy scale link"] {
    tab.click(control)
  }

  expect key_notes(tab) == "C4" and (tab.copied() else "").contains("&notes=0&")
  expect scales_listed(tab) == "Latest capture*, Reshaped strings, Reshaped flute"
  tab.click("Export")
  expect tab.count(css(".toast", showing: "A scale of one note can't be exported, since")) == 1
  expect tab.count(css("dialog")) == 0 and tab.downloads().size == 1
}

test "any two keys can be picked, if To is above From" {
  tab = open_with_capture("p400", "Strings")
  tab.click("Export")
  expect span_shown(tab) == ["E4", "E5"]
  expect download(tab)
    == file_of("Strings", "329.628", "7 316.0 386.0 498.0 702.0 884.0 969.0 1200.0")
  tab.click("Export")
  tab.type("From", "B3 +2")
  for to in ["B3 +2", "B♭3 +17"] {
    tab.type("To", to)
    expect tab.is_visible("To has to be above From.") and tab.is_disabled("Download")
  }

  tab.type("To", "B4 +2")
  expect download(tab)
    == file_of("Strings", "247.227", "7 112.0 182.0 498.0 814.0 884.0 996.0 1200.0")
}

test "the file is of the scale whose keys were picked, even if another tab captures meanwhile" {
  tab = open_with_capture("p0", "Gong")
  tab.focus("Keep")
  tab_to(tab, "Export")
  tab.press("enter")
  _ = open_with_capture("p0", "Flute")
  wait(1s)
  tab_to(tab, "Download")
  tab.press("enter")
  expect tab.downloads().map(file => (file.name, file.text()))
    == [file_of("Gong", "261.626", "6 240.0 335.0 480.0 720.0 960.0 1200.0")]
}
