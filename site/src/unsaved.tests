// Captures while the browser's storage comes and goes.
import random
import test_tabs { BrowserTab, css, open_tab, wait }
import ./helpers { Ear, capture, notes_played, voice_name }
import ./sound/speaker { Speaker }

with test_tabs, Speaker = Ear {}

fn notices(tab: BrowserTab) -> Int { tab.count(css(".toast", showing: "saved on this device")) }

fn dismiss_all(tab: BrowserTab) {
  while tab.count(css(".toast")) > 0 { tab.click(css(".toast:last-child [aria-label=Dismiss]")) }
}

test "a capture that isn't saved says so once, after any notice was dismissed, and can be played" {
  set_time_limit(120s)
  tab = open_tab("/?beads=p0&voice=strings")
  tab.set_frame_rate(4)
  tab.set_storage_full(true)
  tab.click("Capture the valleys")
  dismiss_all(tab)
  capture(tab, "Bell")
  wait(4s)
  expect notices(tab) == 1
  expect notes_played(tab) == [0, 316, 434, 498, 558, 702, 884, 932, 1200, 1318, 1516, 1586]
  tab.click("Capture the valleys")
  expect notices(tab) == 1
  dismiss_all(tab)
  capture(tab, "Gong")
  expect notices(tab) == 1
}

type Step = by_button | by_key | other_voice | dismiss | fill | free | pause

test "after each capture, there's one notice if it isn't in storage, and none if it is" {
  set_time_limit(120s)
  var rng = random.new(u64(each(1..=4)))
  tab = open_tab("/?beads=p0&voice=strings")
  tab.set_frame_rate(2)
  var steps = (Step.all[..] + [:by_button, :by_key, :other_voice, :fill]).repeat(5)
  rng.shuffle(edit steps)
  for step in steps {
    match step {
      :by_button => tab.click("Capture the valleys")
      :by_key => tab.press("c")
      :other_voice => tab.click(["Strings", "Reed", "Bell", "Gong"][rng.below(4)])
      :dismiss => dismiss_all(tab)
      :fill | :free => tab.set_storage_full(step == :fill)
      :pause => wait(20s)
    }

    expect notices(tab) <= 1
    if step is :by_button | :by_key {
      voice = voice_name(tab).lower_ascii()
      is_saved = (tab.stored(:unsent, "scale") else "").contains("\"preset\":\"{voice}\"")
      expect notices(tab) == if is_saved { 0 } else { 1 }
    }
  }
}
