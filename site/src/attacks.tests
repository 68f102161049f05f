// Plays the page's keys through the real synthesizer, and counts the attacks in its samples.
import test_tabs { BrowserTab, css, open_tab, wait }
import ./helpers { Ear, heard }
import ./sound/speaker { Speaker }
import ./sound/synth { Synth }

with test_tabs, Speaker = Ear {}

// A key is struck to about twice the level that it holds, which is 0.08.
const struck_level = 0.12

// The sound so far, as its level in each hundredth of a second.
data Recording { synth: Synth = Synth(12_000.0), levels: List<F64> = [] }

fn Recording.listen(edit self, time: Duration) {
  var block = List.filled(30, F32(0.0))
  for _ in 0..time.ms() / 10 {
    @synth.play(heard())
    var power = 0.0
    for _ in 0..4 {
      @synth.fill(edit block)
      for sample in block { power += F64(sample * sample) }
    }

    @levels.push((power / 120.0).sqrt())
    wait(10ms)
  }
}

// An attack counts only if the level has fallen by more than half since the last.
fn Recording.attacks(self) -> Int {
  var count = 0, has_fallen = true
  for level in @levels {
    if has_fallen and level > struck_level { (count, has_fallen) = (count + 1, false) }
    if level < struck_level / 2.0 { has_fallen = true }
  }

  count
}

fn Recording.expect_silence(edit self, tab: BrowserTab) {
  @listen(1s)
  expect (@levels.last() else 1.0) < 0.001 and tab.count(css(".key.down")) == 0
}

fn open_with_keys() -> BrowserTab {
  tab = open_tab("/?beads=p0&voice=strings")
  tab.set_frame_rate(2)
  tab.click("Beads hum")
  tab.click("Capture the valleys")
  wait(4s)
  tab
}

test "ten quick taps of Q are ten notes" {
  set_time_limit(120s)
  gap = each(150ms, 100ms)
  tab = open_with_keys()
  var recording = Recording {}
  for _ in 0..10 {
    tab.key_down("q")
    recording.listen(50ms)
    tab.key_up("q")
    recording.listen(gap - 50ms)
  }

  recording.expect_silence(tab)
  expect recording.attacks() == 10
}
