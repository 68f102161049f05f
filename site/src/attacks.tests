// Plays the page's keys through the real synthesizer, and counts the attacks in its samples.
import random
import test_tabs { BrowserTab, css, open_tab, wait }
import ./helpers { Ear, heard }
import ./sound/speaker { Speaker }
import ./sound/synth { Synth }

with test_tabs, Speaker = Ear {}

// A key is struck to about twice the level that it holds, which is 0.08.
const struck_level = 0.12

// The sound so far, as its level in each hundredth of a second.
data Recording { synth: Synth = Synth(12_000.0), levels: List<F64> = [] }

fn Recording.listen(edit self, time: Duration) {
  var block = List.filled(30, F32(0.0))
  for _ in 0..time.ms() / 10 {
    @synth.play(heard())
    var power = 0.0
    for _ in 0..4 {
      @synth.fill(edit block)
      for sample in block { power += F64(sample * sample) }
    }

    @levels.push((power / 120.0).sqrt())
    wait(10ms)
  }
}

// An attack counts only if the level has fallen by more than half since the last.
fn Recording.attacks(self) -> Int {
  var count = 0, has_fallen = true
  for level in @levels {
    if has_fallen and level > struck_level { (count, has_fallen) = (count + 1, false) }
    if level < struck_level / 2.0 { has_fallen = true }
  }

  count
}

fn Recording.expect_silence(edit self, tab: BrowserTab) {
  @listen(1s)
  expect (@levels.last() else 1.0) < 0.001 and tab.count(css(".key.down")) == 0
}

fn open_with_keys() -> BrowserTab {
  tab = open_tab("/?beads=p0&voice=strings")
  tab.set_frame_rate(2)
  tab.click("Beads hum")
  tab.click("Capture the valleys")
  wait(4s)
  tab
}

test "ten quick taps of Q are ten notes" {
  set_time_limit(120s)
  gap = each(150ms, 100ms)
  tab = open_with_keys()
  var recording = Recording {}
  for _ in 0..10 {
    tab.key_down("q")
    recording.listen(50ms)
    tab.key_up("q")
    recording.listen(gap - 50ms)
  }

  recording.expect_silence(tab)
  expect recording.attacks() == 10
}

// Each of these can press the first key.
type Player = letter | mouse | finger | enter | space

fn Player.press(self, tab: BrowserTab) {
  match self {
    :letter => tab.key_down("q")
    :mouse => {
      tab.hover("Key Q, C4")
      tab.pointer_down()
    }
    :finger => tab.finger_down("Key Q, C4", 20.0, 20.0)
    :enter => {
      tab.focus("Key Q, C4")
      tab.key_down("enter")
    }
    // A button takes Space as it comes up, so that can only tap.
    :space => tab.press_in("Key Q, C4", "space")
  }
}

fn Player.repeat(self, tab: BrowserTab) {
  if self == :letter { tab.key_repeat("q") }
  if self == :enter { tab.key_repeat("enter") }
}

fn Player.let_go(self, tab: BrowserTab) {
  match self {
    :letter => tab.key_up("q")
    :mouse => tab.pointer_up()
    :finger => tab.finger_up()
    :enter => tab.key_up("enter")
    :space => {}
  }
}

test "each press is one note, whatever makes it, however soon, and whatever else holds the key" {
  set_time_limit(120s)
  var rng = random.new(u64(each(1..=3)))
  tab = open_with_keys()
  var recording = Recording {}, holding = List<Player>()
  var players = Player.all[..].repeat(3)
  rng.shuffle(edit players)
  for count, player in players {
    if holding.has(player) { player.let_go(tab) }
    holding.retain(other => other != player)
    player.press(tab)
    recording.listen(50ms)
    if rng.below(3) == 0 { holding.push(player) } else { player.let_go(tab) }
    for other in holding { other.repeat(tab) }
    recording.listen([50ms, 50ms, 100ms, 120ms, 250ms][rng.below(5)])
    expect recording.attacks() == count + 1
  }

  for player in holding { player.let_go(tab) }
  recording.expect_silence(tab)
}

test "quick taps of the key on the screen are each a note" {
  set_time_limit(120s)
  player = each(Player.mouse, Player.finger, Player.enter, Player.space)
  tab = open_with_keys()
  var recording = Recording {}
  for _ in 0..10 {
    player.press(tab)
    recording.listen(50ms)
    player.let_go(tab)
    recording.listen(50ms)
  }

  recording.expect_silence(tab)
  expect recording.attacks() == 10
}

test "a key that's held while the keyboard repeats it is one unbroken note" {
  set_time_limit(120s)
  player = each(Player.letter, Player.enter)
  tab = open_with_keys()
  var recording = Recording {}
  player.press(tab)
  recording.listen(500ms)
  for _ in 0..30 {
    player.repeat(tab)
    recording.listen(50ms)
  }

  expect recording.levels[5..].all(level => level > 0.06)
  player.let_go(tab)
  recording.expect_silence(tab)
  expect recording.attacks() == 1
}

test "the lightest tap sounds for 160 ms" {
  tab = open_with_keys()
  tab.press("q")
  wait(150ms)
  expect heard().size == 1
  wait(20ms)
  expect heard().is_empty()
}
