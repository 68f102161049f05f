import test_tabs { BrowserTab, css, open_tab, wait }
import ./helpers { grab, open_at_rest, pitch_of, point_at }

// These use the real speaker, since a page that's being left can't reach a test's own.
with test_tabs

// Each bead's name and pitch, as in "Pearl p0, Amber 702".
fn beads_shown(tab: BrowserTab) -> Text {
  tab.texts(css(".reading strong"))
    .map(name => {
      pin = if tab.attribute("Pin {name}", "aria-pressed") == "true" { "p" } else { "" }
      "{name} {pin}{pitch_of(tab, name)}"
    })
    .join(", ")
}

fn voice_name(tab: BrowserTab) -> Text { tab.texts(css(".voice-name"))[0] }

test "a reload brings back the tab's own beads and voice, and a link still shows the link's" {
  set_time_limit(120s)
  tab = open_tab("/?beads=p0_702&voice=strings")
  tab.set_frame_rate(20)
  grab(tab, "Amber")
  point_at(tab, 380)
  tab.pointer_up()
  wait(1s)
  tab.click("Pin Amber")
  tab.click("Bell")
  tab.type("Stretch them all", "1260")
  wait(2s)
  tab.reload()
  expect (beads_shown(tab), voice_name(tab)) == ("Pearl p0, Amber p386", "Reshaped bell")
  expect tab.value("Stretch them all") == "1260"

  other = open_at_rest()
  expect (beads_shown(other), voice_name(other)) == ("Pearl p0, Amber 702", "Strings")
  expect other.is_disabled("Yours")
  other.click("Remove Pearl")
  other.click("Gong")
  wait(2s)
  expect beads_shown(tab) == "Pearl p0, Amber p386"
  tab.reload()
  expect (beads_shown(tab), voice_name(tab)) == ("Pearl p0, Amber p386", "Reshaped bell")

  tab.visit("/?beads=p500&voice=reed")
  expect (beads_shown(tab), voice_name(tab)) == ("Pearl p500", "Reed")
}

test "Yours lasts through a reload, and changes neither a pin nor the scale" {
  set_time_limit(120s)
  tab = open_at_rest()
  tab.click("Capture the valleys")
  notes = tab.texts(css(".key .note"))
  tab.click("Bell")
  tab.type("Stretch them all", "1260")
  tab.click("Overtone 2")
  tab.click("Reed")
  wait(2s)
  tab.reload()
  expect voice_name(tab) == "Reed"
  tab.click("Yours")
  expect voice_name(tab) == "Reshaped bell" and tab.value("Stretch them all") == "1260"
  expect tab.attribute("Overtone 2", "aria-pressed") == "false"
  expect beads_shown(tab).starts_with("Pearl p0,") and tab.texts(css(".key .note")) == notes
}
