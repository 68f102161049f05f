import random
import test_tabs { BrowserTab, css, open_tab, wait }
import ../helpers { Ear, drop_at, grab, is_pinned, open_at_rest, pitch_of, point_at, valleys, x_at }
import ../rules/pitch { Pitch }
import ../rules/roughness { Curve }
import ../rules/scene
import ../rules/voice { Voice }
import ../sound/speaker { Speaker }

with test_tabs, Speaker = Ear {}

test "a dragged bead waits on the hill while it's held, and rolls when it's released" {
  set_time_limit(120s)
  tab = open_at_rest()
  grab(tab, "Amber")
  point_at(tab, 1150)
  wait(1s)
  expect 1140 <= pitch_of(tab, "Amber") <= 1152
  expect tab.count(css(".tether")) == 1
  tab.pointer_up()
  wait(1s)
  expect pitch_of(tab, "Amber") == 1200
  expect tab.count(css(".tether")) == 0
}

test "a bead resists a small pull out of its valley, and doesn't jump when it's let go" {
  set_time_limit(120s)
  tab = open_at_rest()
  grab(tab, "Amber")
  point_at(tab, 680)
  wait(1s)
  expect pitch_of(tab, "Amber") == 702
  tab.pointer_up()
  expect pitch_of(tab, "Amber") == 702 and tab.count(css(".bead.held")) == 0
}

test "a bead that's dragged off the stage stays on the line" {
  set_time_limit(120s)
  tab = open_at_rest()
  grab(tab, "Amber")
  point_at(tab, 1615)
  tab.pointer_up()
  wait(1s)
  expect pitch_of(tab, "Amber") == 1586
}

test "a click drops a bead, which settles against all the others" {
  set_time_limit(120s)
  tab = open_at_rest()
  drop_at(tab, 400)
  expect ["Pearl", "Amber", "Sky"].map(name => pitch_of(tab, name)) == [0, 702, 386]
  expect tab.is_focused("Sky bead")
}

test "a seventh bead is refused with a reason" {
  set_time_limit(120s)
  tab = open_at_rest()
  for at in [390, 1200, 970, 1580, 200] { drop_at(tab, at) }
  expect tab.count(css(".bead")) == 6
  expect tab.is_visible("The line holds 6 beads. Remove one to drop another.")
}

test "a pinned bead can't be dragged or nudged, and says so" {
  set_time_limit(120s)
  tab = open_at_rest()
  grab(tab, "Pearl")
  point_at(tab, 300)
  point_at(tab, 400)
  tab.pointer_up()
  expect tab.count(css(".toast", showing: "Pearl is pinned. Unpin it to move it.")) == 1
  tab.press_in("Pearl bead", "right")
  wait(1s)
  expect pitch_of(tab, "Pearl") == 0
}

test "a bead that's pinned in the middle of a drag stays on its hill" {
  set_time_limit(120s)
  tab = open_at_rest()
  grab(tab, "Amber")
  point_at(tab, 1150)
  on_hill = pitch_of(tab, "Amber")
  tab.press("space")
  point_at(tab, 300)
  tab.pointer_up()
  wait(1s)
  expect pitch_of(tab, "Amber") == on_hill
  tab.double_click("Amber bead")
  wait(1s)
  expect pitch_of(tab, "Amber") == 1200
}

test "a bead that's removed in the middle of a drag takes its grip with it" {
  set_time_limit(120s)
  tab = open_at_rest()
  grab(tab, "Amber")
  tab.press("delete")
  point_at(tab, 300)
  expect tab.count(css(".bead")) == 1 and tab.count(css(".tether")) == 0
}

test "two fingers hold two beads, and an interrupted touch lets both go" {
  set_time_limit(120s)
  tab = open_at_rest()
  tab.press_in("Amber bead", "delete")
  tab.finger_down(css(".stage"), x_at(tab, 660), 70.0, finger: 1)
  tab.finger_down(css(".stage"), x_at(tab, 1000), 70.0, finger: 2)
  tab.finger_move(css(".stage"), x_at(tab, 1170), 70.0, finger: 2)
  wait(1s)
  expect tab.count(css(".bead.held")) == 2
  expect pitch_of(tab, "Amber") < 670 and 1100 < pitch_of(tab, "Sky") < 1180
  tab.cancel_touch()
  wait(2s)
  expect (pitch_of(tab, "Amber"), pitch_of(tab, "Sky")) == (702, 1200)
}

test "the arrow keys hop from valley to valley" {
  tab = open_at_rest()
  var visited = List<Int>()
  for key in ["right", "right", "left", "left", "left"] {
    tab.press_in("Amber bead", key)
    wait(1s)
    visited.push(pitch_of(tab, "Amber"))
  }

  expect visited == [884, 969, 884, 702, 583]
}

test "with no valley ahead, an arrow key moves a bead a semitone, as far as the end of the line" {
  tab = open_tab("/?beads=1450")
  var visited = List<Int>()
  for key in ["right", "right", "left"] {
    tab.press_in("Pearl bead", key)
    visited.push(pitch_of(tab, "Pearl"))
  }

  expect visited == [1550, 1600, 1500]
}

test "a pin outlasts a key that's held down, and a browser's shortcut" {
  tab = open_at_rest()
  tab.focus("Amber bead")
  tab.key_down("space")
  tab.key_repeat("space")
  tab.key_up("space")
  for key in ["ctrl+enter", "alt+backspace", "meta+delete"] {
    tab.press(key)
    expect is_pinned(tab, "Amber")
  }
}

test "pins stay when the window is resized" {
  set_time_limit(120s)
  tab = open_tab("/?beads=p0_386")
  tab.click("Pin Amber")
  tab.resize(800, 390)
  wait(1s)
  expect (pitch_of(tab, "Pearl"), pitch_of(tab, "Amber")) == (0, 386)
  expect tab.count(css(".bead.pinned")) == 2
}

test "a bead joins the landscape once it's pinned" {
  tab = open_at_rest()
  expect not valleys(tab).contains("9:4")
  tab.press_in("Amber bead", "enter")

  // This is a fifth above Amber.
  expect valleys(tab).contains("9:4")
}

test "a bead that rolls into a pinned one sits on top of it, and can be pulled off again" {
  set_time_limit(120s)
  tab = open_at_rest()
  drop_at(tab, 30)
  expect pitch_of(tab, "Sky") == 0
  expect tab.bounding_box("Sky bead").y < tab.bounding_box("Pearl bead").y - 20.0
  grab(tab, "Sky")
  point_at(tab, 400)
  tab.pointer_up()
  wait(2s)
  expect (pitch_of(tab, "Pearl"), pitch_of(tab, "Sky")) == (0, 386)
}

test "leaving the window in the middle of a drag lets the bead go" {
  set_time_limit(120s)
  tab = open_at_rest()
  grab(tab, "Amber")
  point_at(tab, 1150)
  tab.hide()
  tab.show()
  wait(1s)
  expect pitch_of(tab, "Amber") == 1200
}

test "a bead that's touched near its edge stays in its valley when the finger trembles" {
  set_time_limit(120s)
  tab = open_at_rest()
  tab.resize(390, 800)
  tab.finger_down("Amber bead", 42.0, 23.0)
  tab.finger_move("Amber bead", 43.0, 23.0)
  tab.finger_up()
  wait(2s)
  expect pitch_of(tab, "Amber") == 702
}

// A bead by itself is on level ground, so nothing holds it back.
test "a bead goes just as far as the pointer does, wherever it's caught and on any screen" {
  set_time_limit(120s)
  tab = open_tab("/?beads=700")
  tab.resize(each(360, 1280), 800)
  stage = tab.bounding_box(css(".stage"))
  for caught in [3.0, 14.0, 23.0, 43.0] {
    from = pitch_of(tab, "Pearl")
    x = tab.bounding_box("Pearl bead").x - stage.x + caught
    tab.point_at("Pearl bead", caught, 23.0)
    tab.pointer_down()
    for moved in [1.0, -60.0, 0.0, 12.0] {
      tab.point_at(css(".stage"), x + moved, 70.0)
      expect F64(pitch_of(tab, "Pearl") - from).is_near(moved * 1800.0 / stage.width, 1.0)
    }

    tab.pointer_up()
  }
}

// A person's two clicks are a moment apart, and the mouse stays where it is. `double_click` leaves
// no time between its own two, so here a click and a pause come before it.
fn double_click_slowly(tab: BrowserTab, name: Str, pause: Duration) {
  (stage, box) = (tab.bounding_box(css(".stage")), tab.bounding_box("{name} bead"))
  (x, y) = (box.x + box.width / 2.0 - stage.x, box.y + box.height / 2.0 - stage.y)
  tab.point_at(css(".stage"), x, y)
  tab.pointer_down()
  tab.pointer_up()
  wait(pause)
  tab.point_at(css(".stage"), x, y)
  tab.double_click(css(".stage"))
}

test "a double click pins a bead that wasn't the last one touched, and drops no other" {
  set_time_limit(120s)
  tab = open_tab("/?beads=p0_386_702_1200")
  double_click_slowly(tab, "Amber", 150ms)
  expect tab.count(css(".bead")) == 4 and is_pinned(tab, "Amber")
}

test "a double click toggles just that bead's pin, in any landscape and at any pace" {
  set_time_limit(120s)
  (preset, width) = each(("strings", 1280), ("bell", 360))
  tab = open_tab("/?beads=p0_386_702_1200&voice={preset}")
  tab.resize(width, 800)
  tab.set_frame_rate(20)
  names: List<Text> = ["Pearl", "Amber", "Sky", "Rose"]
  var pins = [true, false, false, false]
  for pause in [100ms, 450ms] {
    for slot, name in names {
      wait(1s)
      double_click_slowly(tab, name, pause)
      pins[slot] = not pins[slot]
      expect tab.count(css(".bead")) == 4
      expect names.map(it => is_pinned(tab, it)) == pins
    }
  }
}

test "a double click on an empty spot drops one bead, and leaves it loose" {
  set_time_limit(120s)
  tab = open_at_rest()
  point_at(tab, 1010)
  tab.double_click(css(".stage"))
  wait(2s)
  expect tab.count(css(".bead")) == 3
  expect tab.count(css(".bead.pinned")) == 1 and is_pinned(tab, "Pearl")
}

type Twice = quickly | slowly | by_finger

fn press_twice(tab: BrowserTab, how: Twice, x: F64, y: F64) {
  if how == :quickly {
    tab.point_at(css(".stage"), x, y)
    tab.double_click(css(".stage"))
    return
  }

  // Nobody hits just the same place twice, and least of all with a finger.
  for slip in [0.0, 1.0] {
    if how == :slowly {
      tab.point_at(css(".stage"), x + slip * 3.0, y)
      tab.pointer_down()
      tab.pointer_up()
      wait(450ms)
    } else {
      tab.finger_down(css(".stage"), x + slip * 14.0, y)
      tab.finger_up()
      wait(150ms)
    }
  }
}

// At some of these heights, the new bead lands under the pointer and gets the second press.
test "two presses on an empty spot drop one loose bead, at any height and any pace" {
  set_time_limit(120s)
  how = each(Twice.all)
  tab = open_tab("/?beads=p0")
  tab.set_frame_rate(10)
  height = tab.bounding_box(css(".stage")).height
  for share in [0.2, 0.6, 0.7, 0.8, 0.95] {
    press_twice(tab, how, x_at(tab, 969), height * share)
    expect tab.count(css(".bead")) == 2 and tab.count(css(".bead.pinned, .bead.held")) == 1
    expect tab.is_focused("Amber bead")
    tab.double_click("Amber bead")
    expect tab.count(css(".bead.pinned")) == 2
    tab.click("Remove Amber")
    wait(1s)
  }
}

test "clicks that are apart in place or in time each drop a bead" {
  set_time_limit(120s)
  tab = open_tab("/?beads=")
  for (at, pause) in [(1000, 0ms), (1040, 700ms), (1040, 0ms)] {
    point_at(tab, at)
    tab.pointer_down()
    tab.pointer_up()
    wait(pause)
  }

  expect tab.count(css(".bead")) == 3
}

test "the keyboard alone can push a bead up a hill and pin it there" {
  tab = open_at_rest()
  tab.focus("Amber bead")
  tab.key_down("shift")
  for _ in 0..10 { tab.press("right") }
  tab.press("enter")
  tab.key_up("shift")
  wait(1s)
  expect 750 < pitch_of(tab, "Amber") <= 802
}

// The board's own drag is the model, with a hand that moves ten cents at each press.
test "Shift and the arrows drag a bead as a hand does, until Shift or the focus goes" {
  set_time_limit(120s)
  ending = each("shift", "tab", "?", "hide")
  var rng = random.new(u64(ending.size))
  curve = Curve.of(Voice.of(:strings))
  var model = scene.read_beads("p0_702") else panic("these are beads")
  var hand: Pitch = 702
  tab = open_at_rest()
  tab.focus("Amber bead")
  tab.key_down("shift")
  for _ in 0..20 {
    (key, step) = [("left", -10), ("down", -10), ("left", -10), ("up", 10)][rng.below(4)]
    tab.press(key)
    hand += step
    model.pull(1, hand)
    model.follow_hand(curve, 1)
    wait(100ms)
    expect model.slots[1]?.pitch == pitch_of(tab, "Amber") and tab.count(css(".tether")) == 1
  }

  match ending {
    "shift" => tab.key_up("shift")
    "hide" => {
      tab.hide()
      tab.show()
    }
    else => tab.press(ending)
  }

  model.release(1)
  while model.settle(curve) {}
  wait(2s)
  expect model.slots[1]?.pitch == pitch_of(tab, "Amber") and tab.count(css(".bead.held")) == 0
}
