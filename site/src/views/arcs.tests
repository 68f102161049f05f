import random
import test_tabs { BrowserTab, becomes_true, css, open_tab, wait }
import ../helpers { Ear, drop_at, open_at_rest }
import ../sound/speaker { Speaker }

with test_tabs, Speaker = Ear {}

test "an arc is rough until its beads lock, and then names their ratio" {
  tab = open_tab("/")
  expect tab.count(css(".bond")) == 1 and tab.count(css(".bond.locked")) == 0
  expect tab.texts(css(".interval")) == ["625¢"]
  wait(2s)
  expect tab.count(css(".bond.locked")) == 1 and tab.texts(css(".interval")) == ["3:2"]
}

test "each two beads have an arc, and those of the last one touched have labels" {
  set_time_limit(120s)
  tab = open_at_rest()
  drop_at(tab, 400)
  expect tab.count(css(".bond.locked")) == 3
  expect tab.texts(css(".interval")) == ["5:4", "6:5"]
  tab.focus("Amber bead")
  expect tab.texts(css(".interval")) == ["3:2", "6:5"]
}

fn expect_clear_labels(tab: BrowserTab) {
  var others = tab.bounding_boxes(css(".caption h2, .hint, .caption dl"))
  for label in tab.bounding_boxes(css(".interval")) {
    expect not others.any(other => other.overlaps(label))
    others.push(label)
  }
}

test "on a phone, a tuned chord's labels are clear of each other" {
  set_time_limit(120s)
  tab = open_at_rest("/?beads=p0_316_498_702_884_1200&voice=strings", size: (390, 800))
  tab.click("Piano tuning")
  wait(1s)
  expect tab.texts(css(".interval")) == ["2:1", "900¢", "700¢", "500¢", "300¢"]
  expect_clear_labels(tab)
}

test "the hint runs through no label" {
  set_time_limit(120s)
  size = each((1280, 720), (1024, 600))
  tab = open_at_rest("/?beads=p0_386_702_1200_1586_200", size)
  expect tab.texts(css(".interval")) == ["9:8", "182¢", "4:3", "996¢", "1382¢"]
  expect_clear_labels(tab)
}

test "a major chord shows both of its labels" {
  set_time_limit(120s)
  size = each((390, 800), (1280, 720), (1024, 600))
  tab = open_at_rest("/?beads=p0_386_702&voice=strings", size)
  expect tab.texts(css(".interval")) == ["3:2", "6:5"]
  expect_clear_labels(tab)
}

const screens = [(320, 300), (320, 600), (390, 800), (800, 304), (1024, 600), (1280, 720)]

// The steps change the hint, which changes its size, and then whose arcs have labels.
test "in any still scene, each of the listener's arcs has a label on the stage that's clear" {
  set_time_limit(120s)
  seed = each(1..=6)
  var rng = random.new(u64(seed))
  spread = [60, 400, 1800][seed % 3]
  lowest = -200 + rng.below(1801 - spread)
  pins = List.filled_by(4, _ => "p{lowest + rng.below(spread + 1)}").join("_")
  voice = ["strings", "reed", "bell", "gong", "flute"][rng.below(5)]
  tab = open_at_rest("/?beads={pins}_{-200 + rng.below(1801)}&voice={voice}", size: (1280, 800))
  for step in 0..2 {
    for (width, height) in screens {
      tab.resize(width, height)
      wait(100ms)
      expect tab.count(css(".interval")) == tab.count(css(".bond:not(.faint)")) > 0
      expect_clear_labels(tab)
      stage = tab.bounding_box(css(".stage"))
      for label in tab.bounding_boxes(css(".interval")) {
        expect stage.x <= label.x and label.x + label.width <= stage.x + stage.width
        expect stage.y <= label.y and label.y + label.height <= stage.y + stage.height
      }
    }

    if step == 0 {
      tab.press_in("Lime bead", "left")
      tab.press("n")
      expect becomes_true(20s, () => tab.count(css(".total.rolling")) == 0)
      wait(1s)
    }
  }
}
