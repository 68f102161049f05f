import random
import test_tabs { BrowserTab, css, open_tab, wait }
import ../helpers { Ear, open_at_rest, pitch_of, tab_to, valleys }
import ../sound/speaker { Speaker }

with test_tabs, Speaker = Ear {}

test "a reed has other valleys than strings, and only the loose bead moves to one" {
  tab = open_at_rest()
  tab.click("Reed")
  wait(2s)
  expect valleys(tab) == "1:1 342¢ 9:7 7:5 725¢ 5:3 9:5 1234¢ 7:3"
  expect (pitch_of(tab, "Pearl"), pitch_of(tab, "Amber")) == (0, 725)
  expect tab.attribute("Reed", "aria-pressed") == "true"
}

// The fifth is the gap between the third harmonic and the second, so it becomes 1997 - 1260.
test "stretching the overtones carries a bead along in its valley" {
  tab = open_at_rest()
  tab.type("Stretch them all", "1260")
  wait(2s)
  expect pitch_of(tab, "Amber") == 737
  expect tab.texts(css(".multiple"))[..3] == ["2.07", "3.17", "4.29"]
  expect tab.is_visible("octave = 1260¢") and tab.is_visible("Reshaped strings")
  tab.click("Strings")
  wait(2s)
  expect pitch_of(tab, "Amber") == 702 and tab.value("Stretch them all") == "1200"
}

test "removing the seventh harmonic takes away its valleys, and it comes back as it was" {
  tab = open_at_rest()
  before = valleys(tab)
  tab.click("Overtone 6")
  expect before.contains("7:") and not valleys(tab).contains("7:")
  expect tab.value("Level of overtone 6") == "0" and tab.is_disabled("Bend overtone 6")
  tab.click("Overtone 6")
  expect valleys(tab) == before and tab.value("Level of overtone 6") == "30"
}

test "turning an overtone right down removes it, and turning it up restores it" {
  tab = open_at_rest()
  tab.type("Level of overtone 2", "0")
  expect tab.attribute("Overtone 2", "aria-pressed") == "false"
  tab.type("Level of overtone 7", "60")
  expect tab.attribute("Overtone 7", "aria-pressed") == "true" and valleys(tab).contains("8:5")
}

test "bending one overtone moves the valleys that it makes" {
  tab = open_at_rest()
  tab.click("Flute")
  tab.press_in("Level of overtone 2", "enter")
  tab.type("Bend overtone 2", "-30")
  wait(2s)
  expect pitch_of(tab, "Amber") == 672 and valleys(tab).contains("2:1")
  expect tab.is_visible("−30¢")
}

test "with no overtones, only the unison is left" {
  tab = open_at_rest()
  for number in 1..=6 { tab.click("Overtone {number}") }
  wait(3s)
  expect valleys(tab) == "1:1"
}

test "the overtone that was just changed is still the one to bend after tabbing to the slider" {
  tab = open_at_rest()
  tab.type("Level of overtone 2", "55")
  tab_to(tab, css("[aria-label^='Bend overtone']"))
  expect tab.is_focused("Bend overtone 2")
}

test "the keyboard alone can bend any overtone, and changes no other" {
  set_time_limit(120s)
  number = each(1..=voice.overtone_count)
  tab = open_tab("/?beads=&voice=strings_1200_50.0_50.0_50.0_50.0_50.0_50.0_50.0_50.0")
  before = tab.texts(css(".multiple"))
  tab_to(tab, "Level of overtone {number}")
  tab.press("enter")
  tab_to(tab, css("[aria-label^='Bend overtone']"))
  tab.type(css("[aria-label^='Bend overtone']"), "100")
  for index, after in tab.texts(css(".multiple")) {
    expect (after != before[index]) == (index + 1 == number)
  }
}

test "Yours brings back the reshaped voice that a preset replaced" {
  tab = open_at_rest()
  expect tab.is_disabled("Yours")
  tab.click("Bell")
  expect tab.is_disabled("Yours")
  tab.type("Stretch them all", "1260")
  tab.click("Overtone 2")
  tab.click("Reed")
  tab.click("Yours")
  expect tab.is_visible("Reshaped bell") and tab.value("Stretch them all") == "1260"
  expect tab.attribute("Overtone 2", "aria-pressed") == "false"
}

// All that the panel shows of the voice.
fn voice_shown(tab: BrowserTab) -> List<Text> {
  levels = List.filled_by(8, index => tab.value("Level of overtone {index + 1}"))
  tab.texts(css(".voice-name")) + tab.texts(css(".multiple")) + levels
}

type Change = preset | stretch | level | overtone | bend | yours

test "Yours always has the last reshaped voice, however that was made and whatever came after" {
  set_time_limit(120s)
  start = each("strings", "gong_1300_50.0_50.0_50.0_50.0_50.0_50.0_50.0_50.0")
  var rng = random.new(u64(start.size))
  tab = open_tab("/?beads=&voice={start}")
  var last: List<Text>? = none
  for _ in 0..40 {
    shown = voice_shown(tab)
    is_reshaped = shown[0].starts_with("Reshaped")
    if is_reshaped { last = shown }
    expect tab.is_disabled("Yours") == (last is none)
    expect (tab.attribute("Yours", "aria-pressed") == "true") == is_reshaped
    match if is_reshaped and rng.below(2) == 0 { Change.preset } else { Change.all[rng.below(6)] } {
      :preset => tab.click(Preset.all[rng.below(5)].label)
      :stretch => tab.type("Stretch them all", ["1200", "1260"][rng.below(2)])
      :level => tab.type("Level of overtone 3", "{rng.below(101)}")
      :overtone => tab.click("Overtone 3")
      :bend => {
        tab.press_in("Level of overtone 2", "enter")
        if tab.is_enabled("Bend overtone 2") { tab.type("Bend overtone 2", "40") }
      }
      :yours => if last is not none {
        tab.click("Yours")
        expect last == voice_shown(tab)
      }
    }
  }
}
