import test_tabs { css, open_blank_tab, open_tab, wait }

// This uses the real speaker, since a page that's being left can't reach a test's own.
with test_tabs

// An earlier version of the page wrote this, to the area that a crash could undo.
fn flute_saved_before() -> Text {
  `{"scale":{"pitches":[0,702,888,1200],"root":0,"voice":{"preset":"flute","overtones":[`
    + `{"level":35,"bend":0,"is_removed":false},{"level":15,"bend":0,"is_removed":false}`
    + `,{"level":40,"bend":0,"is_removed":true}`.repeat(6)
    + `],"stretch":1200}}}`
}

test "a scale that an earlier version saved opens as it was, until a capture replaces it for good" {
  set_time_limit(120s)
  tab = open_blank_tab()
  tab.store(:local, "scale", flute_saved_before())
  tab.visit("/?beads=p0")
  expect tab.texts(css(".key .note")) == ["C4", "G4 +2", "A4 −12", "C5"]
  expect tab.is_visible("4 notes from Flute")
  other = open_tab("/?beads=p0")
  tab.click("Capture the valleys")
  wait(1s)
  tab.reload()
  expect tab.is_visible("12 notes from Strings") and other.is_visible("12 notes from Strings")
  tab.store(:unsent, "scale", "damaged")
  tab.reload()
  expect tab.count(css(".key")) == 0
}

test "what was saved before there was a shelf opens as Latest capture, with the tab's work" {
  set_time_limit(120s)
  voice = flute_saved_before().cut_text(`"voice":`).1?.strip_suffix("}}") else ""
  slots = `[{"pitch":5,"hold":"pinned"},null,null,null,null,null]`
  tab = open_tab("/?beads=p0")
  tab.store(each(:local, :unsent), "scale", flute_saved_before())
  tab.store(:session, "work", `{"address":"/","slots":` + slots + `,"voice":` + voice + "}")
  tab.visit("/")
  expect tab.texts(css(".scales [aria-pressed='true']")) == ["Latest capture"]
  expect tab.is_visible("4 notes from Flute") and tab.count(css(".kept")) == 0
  expect tab.texts(css(".reading span")) == ["C4 +5"] and tab.texts(css(".voice-name")) == ["Flute"]
}
