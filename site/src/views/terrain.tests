import test_tabs { BoundingBox, BrowserTab, css, open_tab, wait }
import ../helpers { Ear, open_at_rest, pitch_of, valleys }
import ../sound/speaker { Speaker }

with test_tabs, Speaker = Ear {}

fn is_placed(tab: BrowserTab, target: Str, style: Str) -> Bool {
  (tab.attribute(target, "style") else "").contains(style)
}

// The line runs from -200 to 1600, so 200 is 22.22% of the way along it, and 1400 is 88.89%.
test "valleys and keys are named from the lowest bead, and drawn at their own pitches" {
  tab = open_tab("/?beads=p200&voice=flute")
  tab.click("Capture the valleys")
  expect valleys(tab) == "1:1 3:2 888¢ 2:1"
  expect tab.texts(css(".key strong")) == ["1:1", "3:2", "888¢", "2:1"]
  expect tab.texts(css(".key .note")) == ["D4", "A4 +2", "B4 −12", "D5"]
  expect is_placed(tab, css(".valley", text: "1:1"), "left: 22.22%")
  expect is_placed(tab, css(".valley", text: "2:1"), "left: 88.89%")
  expect is_placed(tab, css(".ruler span", text: "D4"), "left: 22.22%")
}

test "the ground flows to a new voice's shape, and ends up just as if it had opened that way" {
  tab = open_at_rest()
  fresh = open_tab("/?beads=p0&voice=gong")
  gong = fresh.attribute(css(".ridge"), "d")
  fresh.close()
  tab.click("Gong")
  expect tab.attribute(css(".ridge"), "d") != gong
  wait(1s)
  expect tab.attribute(css(".ridge"), "d") == gong
}

fn notes_captured(link: Str) -> Text {
  tab = open_tab(link)
  tab.click("Capture the valleys")
  expect tab.texts(css(".key strong")).join(" ") == valleys(tab)
  tab.texts(css(".key .note")).join(", ")
}

test "a valley at an end of the line, or just inside it, gets its key" {
  (pin, notes) = each(
    (
      "p400",
      "B♭3 +17, B3 +2, C4 +14, C♯4 −16, E4, G4 +16, A♭4 −14, A4 −2, B4 +2, C♯5 −16, D5 −31, E5",
    ),
    (
      "p399",
      "B♭3 +16, B3 +1, C4 +13, C♯4 −17, E4 −1, G4 +15, A♭4 −15, A4 −3, B4 +1, C♯5 −17, D5 −32, E5 −1",
    ),
    (
      "p-200",
      "B♭3, C♯4 −33, C♯4 +16, D4 −14, E♭4 −2, E4 −17, F4 +2, G4 −16, A♭4 −31, B♭4, C♯5 −33, D5 −14",
    ),
  )
  expect notes_captured("/?beads={pin}&voice=strings") == notes
}

test "an arrow key hops to a valley at an end of the line, however far off that is" {
  tab = open_tab("/?beads=p400_1369")
  tab.press_in("Amber bead", "right")
  expect pitch_of(tab, "Amber") == 1600 and tab.count(css(".bead.restless")) == 0
  other = open_tab("/?beads=p-200_67")
  other.press_in("Amber bead", "left")
  expect pitch_of(other, "Amber") == -200
}

test "each label is wholly on the stage, even at an end of the line" {
  set_time_limit(120s)
  tab = open_tab("/?beads={each("p400", "p-200", "p1600", "p-156", "p14_p1586&voice=bell")}")
  for width in [360, 700, 1280] {
    tab.resize(width, 800)
    stage = tab.bounding_box(css(".stage"))
    for label in tab.bounding_boxes(css(".valley span")) {
      expect stage.x <= label.x and label.x + label.width <= stage.x + stage.width
      expect label.y + label.height <= stage.y + stage.height
    }
  }
}

fn widened(box: BoundingBox, pixels: F64) -> BoundingBox {
  BoundingBox { ..box, x: box.x - pixels, width: box.width + 2.0 * pixels }
}

test "on a phone, upright or on its side, the labels are on the stage and no two touch" {
  set_time_limit(120s)
  beads = each("p0_p50", "p-200_p-170_p-140", "p1510_p1540_p1570_p1600", "p0_p30_p60_p90_p120_p150")
  tab = open_tab("/?beads={beads}&voice=strings")
  sizes = [(390, 800), (320, 600), (844, 390), (844, 340), (667, 331), (800, 304), (320, 300)]
  for (width, height) in sizes {
    tab.resize(width, height)
    stage = tab.bounding_box(css(".stage"))
    boxes = tab.bounding_boxes(css(".valley span"))
    expect boxes.size == 12
    for index, label in boxes {
      expect stage.x <= label.x and label.x + label.width <= stage.x + stage.width
      expect label.y + label.height <= stage.y + stage.height
      expect not boxes[..index].any(other => other.overlaps(widened(label, 1.0)))
    }
  }
}

test "a sounding key's beam covers no label" {
  set_time_limit(120s)
  tab = open_tab("/?beads=p0_p50&voice=strings")
  tab.press("c")
  tab.key_down("q")
  wait(4s)
  for width in [390, 1280] {
    tab.resize(width, 800)
    beam = tab.bounding_box(css(".mark.down .beam"))
    expect beam.height > 200.0 and tab.is_visible(css(".valley span", text: "1:1"))
    expect tab.bounding_boxes(css(".valley span")).all(label => label.y >= beam.y + beam.height)
  }
}
