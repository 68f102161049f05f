import test_tabs { BrowserTab, css, open_tab, wait }
import ../helpers { Ear, open_at_rest, valleys }
import ../sound/speaker { Speaker }

with test_tabs, Speaker = Ear {}

fn is_placed(tab: BrowserTab, target: Str, style: Str) -> Bool {
  (tab.attribute(target, "style") else "").contains(style)
}

// The line runs from -200 to 1600, so 200 is 22.22% of the way along it, and 1400 is 88.89%.
test "valleys and keys are named from the lowest bead, and drawn at their own pitches" {
  tab = open_tab("/?beads=p200&voice=flute")
  tab.click("Capture the valleys")
  expect valleys(tab) == "1:1 3:2 888¢ 2:1"
  expect tab.texts(css(".key strong")) == ["1:1", "3:2", "888¢", "2:1"]
  expect tab.texts(css(".key .note")) == ["D4", "A4 +2", "B4 −12", "D5"]
  expect is_placed(tab, css(".valley", text: "1:1"), "left: 22.22%")
  expect is_placed(tab, css(".valley", text: "2:1"), "left: 88.89%")
  expect is_placed(tab, css(".ruler span", text: "D4"), "left: 22.22%")
}

test "the ground flows to a new voice's shape, and ends up just as if it had opened that way" {
  tab = open_at_rest()
  fresh = open_tab("/?beads=p0&voice=gong")
  gong = fresh.attribute(css(".ridge"), "d")
  fresh.close()
  tab.click("Gong")
  expect tab.attribute(css(".ridge"), "d") != gong
  wait(1s)
  expect tab.attribute(css(".ridge"), "d") == gong
}
