import test_tabs { BrowserTab, css, open_blank_tab, wait }
import ./sound/speaker { Speaker }
import ./sound/synth { Tone }

// The whole page fits on this, so that two fingers can reach any two controls.
pub const tall_phone = (390, 1800)

// Opens the page, and waits for its beads to roll into their valleys. Every frame has to be
// painted, so a low frame rate keeps a test quick.
pub fn open_at_rest(
  address: Str = "/",
  size: (Int, Int)? = none,
  has_touch: Bool = false,
  frame_rate: Int = 20,
) -> BrowserTab {
  tab = open_blank_tab()
  if has_touch { tab.add_touch_screen() }
  if size is some((width, height)) { tab.resize(width, height) }
  tab.visit(address)
  tab.set_frame_rate(frame_rate)
  wait(2s)
  tab
}

// Captures a preset's valleys, and waits for them to play through. The beads are hushed, so that
// only the keys are heard.
pub fn open_with_scale(preset: Str, address: Str = "/", frame_rate: Int = 20) -> BrowserTab {
  tab = open_at_rest(address, frame_rate: frame_rate)
  tab.click("Beads hum")
  capture(tab, preset)
  wait(4s)
  tab
}

pub fn pitch_of(tab: BrowserTab, name: Str) -> Int {
  (tab.attribute("{name} bead", "aria-valuenow") else "").to_int() else panic("a bead has a pitch")
}

pub fn is_pinned(tab: BrowserTab, name: Str) -> Bool {
  pressed = tab.attribute("Pin {name}", "aria-pressed") else ""
  if pressed is not "true" | "false" { panic("a pin button says whether it's pressed") }
  pressed == "true"
}

// Each bead's name and pitch, as in "Pearl p0, Amber 702".
pub fn beads_shown(tab: BrowserTab) -> Text {
  tab.texts(css(".reading strong"))
    .map(name => "{name} {if is_pinned(tab, name) { "p" } else { "" }}{pitch_of(tab, name)}")
    .join(", ")
}

pub fn voice_name(tab: BrowserTab) -> Text { tab.texts(css(".voice-name"))[0] }

pub fn valleys(tab: BrowserTab) -> Text { tab.texts(css(".valley")).join(" ") }

// How many pixels from the stage's left edge a pitch is.
pub fn x_at(tab: BrowserTab, pitch: Int) -> F64 {
  tab.bounding_box(css(".stage")).width * F64(pitch + 200) / 1800.0
}

// Moves the pointer to a pitch, up in the sky where there are no beads.
pub fn point_at(tab: BrowserTab, pitch: Int) { tab.point_at(css(".stage"), x_at(tab, pitch), 70.0) }

pub fn grab(tab: BrowserTab, name: Str) {
  tab.hover("{name} bead")
  tab.pointer_down()
}

pub fn drop_at(tab: BrowserTab, pitch: Int) {
  point_at(tab, pitch)
  tab.pointer_down()
  tab.pointer_up()
  wait(2s)
}

// Presses Tab until the target has the focus. Unlike `focus`, this passes all that's in between.
pub fn tab_to(tab: BrowserTab, target: Str) {
  for _ in 0..60 {
    if tab.is_focused(target) { return }
    tab.press("tab")
  }

  panic("Tab never reached {target}")
}

// With one bead pinned at 0 and no other, this captures the preset's own scale.
pub fn capture(tab: BrowserTab, preset: Str) {
  tab.click(preset)
  tab.click("Capture the valleys")
}

pub fn capture_and_keep(tab: BrowserTab, preset: Str) {
  capture(tab, preset)
  tab.click("Keep")
}

pub fn rename(tab: BrowserTab, from: Str, to: Str) {
  tab.click("Rename {from}")
  tab.type("Name", to)
  tab.press("enter")
}

pub fn remove_scale(tab: BrowserTab, name: Str) {
  tab.click("Remove the scale {name}")
  tab.click("Remove")
}

// A page that's silent has nothing to tell the Ear as it's left.
pub fn mute(tab: BrowserTab) {
  if tab.is_visible("Mute") { tab.click("Mute") }
}

// The list of scales, with a star after the chosen one.
pub fn scales_listed(tab: BrowserTab) -> Text {
  chosen = tab.texts(css(".scales [aria-pressed='true']"))
  tab.texts(css(".scales .choose"))
    .map(name => if chosen.has(name) { "{name}*" } else { name })
    .join(", ")
}

pub fn key_notes(tab: BrowserTab) -> Text { tab.texts(css(".key .note")).join(", ") }

pub const gong_notes = "C4, D4 +40, E♭4 +35, F4 −20, G4 +20, B♭4 −40, C5, D5 +40"

pub data Ear {}

pub Ear is Speaker {
  fn wake(self) {}

  fn play(self, _tones: [Tone]) {}
}

// What's sounding now. The test has to provide an Ear.
pub fn heard() -> List<Tone> { Speaker.play.calls.last()?.args.tones else [] }

pub fn pitches_heard() -> List<Int> { heard().map(tone => Int(tone.pitch)) }

pub fn keys_heard() -> List<Int> {
  heard().filter(tone => tone.source is :key(_)).map(tone => Int(tone.pitch))
}

// Holds down the whole row of letters, and gives what they play.
pub fn notes_played(tab: BrowserTab) -> List<Int> {
  letters = "q w e r t y u i o p [ ]".words().list()
  for letter in letters { tab.key_down(letter) }
  played = keys_heard()
  for letter in letters { tab.key_up(letter) }
  wait(200ms)
  played
}

// Two keys of the scale that Strings gives.
pub table StringsKey | letter: Str | label: Str {
  q                  | "q"         | "Key Q, C4"
  p                  | "p"         | "Key P, C5"
}

// Each way of playing a key.
pub type Player = letter | mouse | finger | enter | space

pub fn Player.press(self, tab: BrowserTab, key: StringsKey) {
  match self {
    :letter => tab.key_down(key.letter)
    :mouse => {
      tab.hover(key.label)
      tab.pointer_down()
    }
    :finger => tab.finger_down(key.label, 20.0, 20.0)
    :enter => {
      tab.focus(key.label)
      tab.key_down("enter")
    }
    // A button takes Space as it comes up, so that can only tap.
    :space => tab.press_in(key.label, "space")
  }
}

pub fn Player.repeat(self, tab: BrowserTab, key: StringsKey) {
  if self == :letter { tab.key_repeat(key.letter) }
  if self == :enter { tab.key_repeat("enter") }
}

pub fn Player.let_go(self, tab: BrowserTab, key: StringsKey) {
  match self {
    :letter => tab.key_up(key.letter)
    :mouse => tab.pointer_up()
    :finger => tab.finger_up()
    :enter => tab.key_up("enter")
    :space => {}
  }
}
