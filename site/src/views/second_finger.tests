import test_tabs { BrowserTab, css, wait }
import ../helpers { Ear, is_pinned, open_at_rest, pitch_of, scales_listed, tall_phone }
import ../sound/speaker { Speaker }

with test_tabs, Speaker = Ear {}

type FirstFinger = nowhere | on_sky | on_key
type Acts = on_landing | on_lifting | not_at_all

table Tapped | label: Str {
  pin_sky    | "Pin Sky"
  pin_amber  | "Pin Amber"
  piano      | "Piano tuning"
  choose     | "Choose Strings"
}

// A lone finger's click comes as it lifts, and Chromium sends none for one of two.
table expected(button: Tapped, first: FirstFinger) -> Acts {
  _        | :nowhere => :on_lifting
  :pin_sky | :on_sky  => :on_landing
  :piano   | _        => :on_landing
  :choose  | :on_key  => :on_lifting
  _        | _        => :not_at_all
}

fn has_acted(tab: BrowserTab, button: Tapped) -> Bool {
  match button {
    :pin_sky => is_pinned(tab, "Sky")
    :pin_amber => is_pinned(tab, "Amber")
    :piano => pitch_of(tab, "Amber") == 400
    :choose => scales_listed(tab).ends_with("Strings*")
  }
}

test "each button acts as a finger lands or as it lifts, by what another finger is holding" {
  set_time_limit(120s)
  (button, first) = (each(Tapped.all), each(FirstFinger.all))
  tab = open_at_rest("/?beads=p0_386_702", size: tall_phone, has_touch: true, frame_rate: 2)
  tab.press("c")
  tab.click("Keep")
  wait(1s)
  if first == :on_sky { tab.finger_down("Sky bead", 20.0, 20.0) }
  if first == :on_key { tab.finger_down(css(".key:first-child"), 20.0, 20.0) }
  tab.finger_down(button.label, 12.0, 12.0, finger: 2)
  expect has_acted(tab, button) == (expected(button, first) == :on_landing)
  tab.finger_up(finger: 2)
  expect has_acted(tab, button) == (expected(button, first) != :not_at_all)
}
