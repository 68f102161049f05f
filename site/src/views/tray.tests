import test_tabs { css, wait }
import ../helpers { Ear, open_at_rest, pitch_of, valleys }
import ../sound/speaker { Speaker }

with test_tabs, Speaker = Ear {}

test "the tray names each bead's note, and pins and unpins it" {
  tab = open_at_rest()
  expect tab.texts(css(".reading span")) == ["C4", "G4 +2"]
  expect tab.attribute("Pin Amber", "aria-pressed") == "false"
  tab.click("Pin Amber")
  tab.press_in("Amber bead", "right")
  expect tab.attribute("Pin Amber", "aria-pressed") == "true" and pitch_of(tab, "Amber") == 702
  tab.click("Pin Amber")
  tab.press_in("Amber bead", "right")
  expect tab.texts(css(".reading span")) == ["C4", "A4 −16"]
}

test "the button drops beads until the line is full" {
  tab = open_at_rest()
  for _ in 0..4 { tab.click("Drop a bead") }
  expect tab.texts(css(".reading strong")) == ["Pearl", "Amber", "Sky", "Rose", "Lime", "Violet"]
  expect not tab.is_visible("Drop a bead")
  tab.click("Remove Sky")
  expect tab.is_visible("Drop a bead") and not tab.is_visible("Sky bead")
}

// The totals come from the formula, worked out in Python.
test "the meter gives the total roughness, and an empty line has none" {
  tab = open_at_rest()
  expect tab.texts(css(".total")) == ["0.74"]
  for _ in 0..2 { tab.press_in("Amber bead", "left") }
  expect tab.texts(css(".total")) == ["1.53"]
  tab.click("Remove Amber")
  tab.click("Remove Pearl")
  wait(1s)
  expect tab.texts(css(".total")) == ["0.00"] and valleys(tab) == ""
}

// `can_settle` would keep its claim if it always said yes, and the page would then never rest.
test "the page stops rolling once its beads are at rest, and starts again when the ground moves" {
  tab = open_at_rest()
  expect tab.count(css(".total.rolling")) == 0
  tab.click("Gong")
  expect tab.count(css(".total.rolling")) == 1
  wait(2s)
  expect tab.count(css(".total.rolling")) == 0
}
