import test_tabs { css, open_tab, wait }
import ./helpers { open_at_rest, pitch_of, valleys }

with test_tabs

test "the page opens with a bead that rolls down to a pure fifth" {
  tab = open_tab("/")
  expect pitch_of(tab, "Amber") < 650
  wait(2s)
  expect (pitch_of(tab, "Pearl"), pitch_of(tab, "Amber")) == (0, 702)
  expect valleys(tab) == "1:1 7:6 6:5 5:4 4:3 7:5 3:2 5:3 7:4 2:1 7:3 5:2"
}

// The heights come from the formula, worked out in Python. The roughest interval is 4.37 and the
// smoothest 0.10, and they're drawn at 300 and 850.
test "the ridge is the roughness of each interval, and a bead sits on it" {
  tab = open_at_rest()
  ridge = tab.attribute(css(".ridge"), "d") else ""
  for point in ["300,319", "800,595", "902,768", "1400,850"] { expect ridge.contains(" {point} ") }
  style = tab.attribute("Amber bead", "style") else ""
  expect style.contains("left: 50.11%") and style.contains("top: 76.8%")
}
