// Measures the room that the arcs' labels have, which depends on the screen, the font and the hint.
import browser
import page
import ../rules/arc_labels { Area }

// In pixels, from the stage's top left corner. These first figures last until the page is drawn.
pub data Room {
  width: Int = 900,
  height: Int = 340,
  caption: List<Area> = [],
  widest_label: Area = Area { left: 0, top: 0, width: 60, height: 26 },
}

pub var measured = Room {}

const parts = [".stage", ".caption > div", ".caption > dl", ".widest"]

// It's rounded outward, with a pixel to spare on each side.
fn area_of(selector: Str, stage: page.Rect) -> Area? {
  box = try page.rect(selector)
  Area {
    left: (box.x - stage.x).floor().to_int_clamped() - 1,
    top: (box.y - stage.y).floor().to_int_clamped() - 1,
    width: box.width.ceil().to_int_clamped() + 3,
    height: box.height.ceil().to_int_clamped() + 3,
  }
}

fn measure() -> Room? {
  stage = try page.rect(".stage")
  Room {
    width: stage.width.floor().to_int_clamped(),
    height: stage.height.floor().to_int_clamped(),
    caption: [try area_of(".caption > div", stage), try area_of(".caption > dl", stage)],
    widest_label: try area_of(".widest", stage),
  }
}

pub fn keep_measuring() {
  observer = ResizeObserver(_ => @measured = measure() else @measured)
  for selector in parts {
    if document.query_selector(selector) is some(part) { observer.observe(part) }
  }
}
