// Plays the page's keys through the real synthesizer, and counts the attacks in its samples.
import random
import test_tabs { BrowserTab, css, wait }
import ./helpers { Ear, Player, heard, open_with_scale }
import ./sound/speaker { Speaker }
import ./sound/synth { Synth }

with test_tabs, Speaker = Ear {}

// A key is struck to about twice the level that it holds, which is 0.08.
const struck_level = 0.12

// The sound so far, as its level in each hundredth of a second.
data Recording { synth: Synth = Synth(12_000.0), levels: List<F64> = [] }

fn Recording.listen(edit self, time: Duration) {
  var block = List.filled(30, F32(0.0))
  for _ in 0..time.ms() / 10 {
    @synth.play(heard())
    var power = 0.0
    for _ in 0..4 {
      @synth.fill(edit block)
      for sample in block { power += F64(sample * sample) }
    }

    @levels.push((power / 120.0).sqrt())
    wait(10ms)
  }
}

// An attack counts only if the level has fallen by more than half since the last.
fn Recording.attacks(self) -> Int {
  var count = 0, has_fallen = true
  for level in @levels {
    if has_fallen and level > struck_level { (count, has_fallen) = (count + 1, false) }
    if level < struck_level / 2.0 { has_fallen = true }
  }

  count
}

fn Recording.expect_silence(edit self, tab: BrowserTab) {
  @listen(1s)
  expect (@levels.last() else 1.0) < 0.001 and tab.count(css(".key.down")) == 0
}

test "ten quick taps of Q are ten notes" {
  set_time_limit(120s)
  gap = each(150ms, 100ms)
  tab = open_with_scale("Strings", "/?beads=p0", frame_rate: 2)
  var recording = Recording {}
  for _ in 0..10 {
    tab.key_down("q")
    recording.listen(50ms)
    tab.key_up("q")
    recording.listen(gap - 50ms)
  }

  recording.expect_silence(tab)
  expect recording.attacks() == 10
}

test "each press is one note, whatever makes it, however soon, and whatever else holds the key" {
  set_time_limit(120s)
  var rng = random.new(u64(each(1..=3)))
  tab = open_with_scale("Strings", "/?beads=p0", frame_rate: 2)
  var recording = Recording {}, holding = List<Player>()
  var players = Player.all[..].repeat(3)
  rng.shuffle(edit players)
  for count, player in players {
    if holding.has(player) { player.let_go(tab, :q) }
    holding.retain(other => other != player)
    player.press(tab, :q)
    recording.listen(50ms)
    if rng.below(3) == 0 { holding.push(player) } else { player.let_go(tab, :q) }
    for other in holding { other.repeat(tab, :q) }
    recording.listen([50ms, 50ms, 100ms, 120ms, 250ms][rng.below(5)])
    expect recording.attacks() == count + 1
  }

  for player in holding { player.let_go(tab, :q) }
  recording.expect_silence(tab)
}

test "quick taps of the key on the screen are each a note" {
  set_time_limit(120s)
  player = each(Player.mouse, Player.finger, Player.enter, Player.space)
  tab = open_with_scale("Strings", "/?beads=p0", frame_rate: 2)
  var recording = Recording {}
  for _ in 0..10 {
    player.press(tab, :q)
    recording.listen(50ms)
    player.let_go(tab, :q)
    recording.listen(50ms)
  }

  recording.expect_silence(tab)
  expect recording.attacks() == 10
}

test "a key that's held while the keyboard repeats it is one unbroken note" {
  set_time_limit(120s)
  player = each(Player.letter, Player.enter)
  tab = open_with_scale("Strings", "/?beads=p0", frame_rate: 2)
  var recording = Recording {}
  player.press(tab, :q)
  recording.listen(500ms)
  for _ in 0..30 {
    player.repeat(tab, :q)
    recording.listen(50ms)
  }

  expect recording.levels[5..].all(level => level > 0.06)
  player.let_go(tab, :q)
  recording.expect_silence(tab)
  expect recording.attacks() == 1
}

test "the lightest tap sounds for 160 ms" {
  tab = open_with_scale("Strings", "/?beads=p0", frame_rate: 2)
  tab.press("q")
  wait(150ms)
  expect heard().size == 1
  wait(20ms)
  expect heard().is_empty()
}
