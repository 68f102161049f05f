// Plays sessions in two tabs against a plain model of the shelf, the latest capture and each tab's
// choice. After every step, both tabs have to show what the model says.
import random
import test_tabs { BrowserTab, css, open_tab, wait }
import ./helpers { Ear, capture, gong_notes, key_notes, mute, pitch_of, remove_scale, rename }
import ./sound/speaker { Speaker }

with test_tabs, Speaker = Ear {}

// The first three are captured, and the others come from links.
table Sample | name: Str | notes: Str {
  gong       | "Gong"    | gong_notes
  flute      | "Flute"   | "C4, G4 +2, A4 −12, C5"
  reed       | "Reed"    | "C4, E♭4 +42, E4 +35, F♯4 −17, G4 +25, A4 −16, B♭4 +18, C5 +34, E♭5 −33"
  d4         | "gong"    | "D4"
  e4         | "Flute"   | "E4"
}

type Step = capture | keep | choose | rename | remove | send | export | open_link | reload
type Chosen = latest | linked | kept(Sample)

data Seat {
  tab: BrowserTab,
  voice: Text = "Strings",
  chosen: Chosen = :latest,
  linked: Sample? = none,
}

data Model { seats: List<Seat>, latest: Sample? = none, shelf: List<(Text, Sample)> = [] }

fn Model.playing(self, seat: Seat) -> Sample? {
  match seat.chosen {
    :latest => @latest
    :linked => seat.linked
    :kept(sample) => sample
  }
}

fn Model.is_taken(self, name: Str) -> Bool {
  @shelf.any(((other, _)) => other.lower_ascii() == name.lower_ascii())
}

// Each row of a tab's list, as its text and what it chooses.
fn Model.rows(self, seat: Seat) -> List<(Text, Chosen)> {
  var rows = List<(Text, Chosen)>()
  if seat.linked is some(sample) { rows.push(("{sample.name} from a link", :linked)) }
  if @latest is not none { rows.push(("Latest capture", :latest)) }
  rows + @shelf.map(((name, sample)) => (copy name, Chosen.kept(sample)))
}

fn Model.take_step(edit self, who: Int, step: Step, edit rng: random.Rng) {
  tab = @seats[who].tab
  playing = @playing(@seats[who])
  match step {
    :capture => {
      sample = Sample.all[rng.below(3)]
      capture(tab, sample.name)
      (@latest, @seats[who].chosen, @seats[who].voice) = (sample, :latest, sample.name)
    }
    :keep => if playing is some(sample) {
      tab.click("Keep")
      if @shelf.any(((_, other)) => other == sample) { return }
      tried = List.filled_by(9, n => if n == 0 { "{sample.name}" } else { "{sample.name} {n + 1}" })
      @shelf.push((tried.filter(name => not @is_taken(name))[0], sample))
    }
    :choose => {
      rows = @rows(@seats[who])
      row = rng.below(rows.size)
      tab.click(css(".scales li:nth-child({row + 1}) .choose"))
      @seats[who].chosen = rows[row].1
    }
    :rename => if not @shelf.is_empty() {
      (row, to) = (rng.below(@shelf.size), ["GONG", "Flute", "Gong 2", "Mine"][rng.below(4)])
      from = copy @shelf[row].0
      rename(tab, from, to)
      if @is_taken(to) and from.lower_ascii() != to.lower_ascii() {
        tab.click("Cancel")
      } else {
        @shelf[row].0 = to
      }
    }
    :remove => if not @shelf.is_empty() {
      (name, sample) = @shelf.remove(rng.below(@shelf.size))
      remove_scale(tab, name)
      for edit seat in @seats {
        if seat.chosen == :kept(sample) { seat.chosen = :latest }
      }
    }
    :send => tab.click("Copy scale link")
    :export => {
      tab.click("Export")
      if playing is not some(:d4 | :e4) { tab.click("Download") }
    }
    :open_link => {
      (sample, note) = if rng.below(2) == 0 { (Sample.d4, 200) } else { (Sample.e4, 400) }
      tab.visit("/?scale={sample.name}&notes={note}&root=0&timbre=bell&v=1")
      (@seats[who].linked, @seats[who].chosen) = (sample, :linked)
    }
    :reload => tab.reload()
  }
}

fn Model.expect_shown(self, seat: Seat) {
  (tab, rows) = (seat.tab, @rows(seat))
  expect tab.texts(css(".scales .choose")) == rows.map(row => copy row.0)
  expect tab.texts(css(".scales [aria-pressed='true']"))
    == rows.filter(row => row.1 == seat.chosen).map(row => copy row.0)
  expect key_notes(tab) == (@playing(seat)?.notes else "")
  expect tab.count(css(".bead")) == 1 and tab.count(css(".bead.pinned")) == 1
  expect pitch_of(tab, "Pearl") == 0 and tab.is_disabled("Yours")
  expect tab.texts(css(".voice-name")) == [seat.voice]
}

test "two tabs show what the model says, whatever either does with its scales" {
  set_time_limit(120s)
  var rng = random.new(u64(each(1..=4)))
  var model = Model { seats: List.filled_by(2, _ => Seat { tab: open_tab("/?beads=p0") }) }
  for seat in model.seats { seat.tab.set_frame_rate(2) }
  var steps = (Step.all[..] + [:keep, :keep, :choose, :capture]).repeat(4)
  rng.shuffle(edit steps)
  for step in [Step.capture] + steps {
    who = rng.below(2)
    model.take_step(who, step, edit rng)
    mute(model.seats[who].tab)
    wait(600ms)
    for seat in model.seats { model.expect_shown(seat) }
  }
}
