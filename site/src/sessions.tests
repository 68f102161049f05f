// Plays whole sessions against a plain model of the pins and the scale. The claims say which code
// may change those, and this checks which of the player's steps do.
import random
import test_tabs { BrowserTab, css, open_tab, wait }
import ./helpers { Ear, is_pinned, pitch_of, valleys, voice_name }
import ./rules/beads { Slot }
import ./rules/voice { Preset }
import ./sound/speaker { Speaker }

with test_tabs, Speaker = Ear {}

const names: List<Text> = ["Pearl", "Amber", "Sky", "Rose", "Lime", "Violet"]

type OnBead = pin_button | double_click | enter | remove_button | delete | left | right | click

// None of these has anything to do with a pin or a capture.
type Aside =
  | hum
  | keys_voice
  | mute
  | stretch
  | bend
  | level
  | overtone
  | play_through
  | note
  | help
  | link
  | leave
  | pause
  | piano

type Step = on(Slot, OnBead) | drop | choose(Preset) | capture_button | capture_key | aside(Aside)

type Seat = empty | loose | pinned(pitch: Int)

// The keys' intervals and their summary, as they should read.
data Model { seats: List<Seat>, intervals: Text = "", summary: Text = "" }

fn seats_shown(tab: BrowserTab) -> List<Seat> {
  names.map(name => {
    if not tab.is_visible("{name} bead") { return Seat.empty }
    if not is_pinned(tab, name) { return Seat.loose }
    Seat.pinned(pitch_of(tab, name))
  })
}

fn Model.act_on_bead(edit self, tab: BrowserTab, slot: Slot, act: OnBead) {
  if @seats[slot] == :empty { return }
  name = names[slot]
  match act {
    :pin_button | :double_click | :enter => @seats[slot] = if @seats[slot] == :loose {
      :pinned(pitch_of(tab, name))
    } else {
      :loose
    }
    :remove_button | :delete => @seats[slot] = :empty
    :left | :right | :click => {}
  }

  match act {
    :pin_button => tab.click("Pin {name}")
    :remove_button => tab.click("Remove {name}")
    :double_click => tab.double_click("{name} bead")
    :click => tab.click("{name} bead")
    :enter | :delete | :left | :right => tab.press_in("{name} bead", act.name)
  }
}

// A capture takes the valleys that are labeled, unless there are none.
fn Model.note_capture(edit self, tab: BrowserTab) {
  count = tab.count(css(".valley"))
  if count == 0 { return }
  @intervals = valleys(tab)
  @summary = "{count.with_noun("note", "notes")} from {voice_name(tab)}"
}

fn step_aside(tab: BrowserTab, aside: Aside) {
  match aside {
    :hum => tab.click("Beads hum")
    :keys_voice => tab.click("Keys use the current voice")
    :mute => tab.press("m")
    :stretch => tab.type("Stretch them all", "1260")
    :bend => {
      // A removed overtone can't be bent, and every preset has this one.
      slider = css("[aria-label^='Bend overtone']")
      if tab.is_disabled(slider) { tab.press_in("Level of overtone 2", "enter") }
      tab.type(slider, "40")
    }
    :level => tab.type("Level of overtone 2", "55")
    :overtone => {
      tab.click("Overtone 3")
      tab.press_in("Level of overtone 2", "enter")
    }
    :play_through => tab.click("Play it through")
    :note => tab.press("w")
    :help => {
      tab.press("?")
      tab.click("Close")
    }
    :link => tab.click("Copy link")
    :leave => {
      tab.hide()
      tab.show()
    }
    :pause => wait(500ms)
    :piano => tab.click("Piano tuning")
  }
}

fn Model.take_step(edit self, tab: BrowserTab, step: Step) {
  match step {
    :on(slot, act) => @act_on_bead(tab, slot, act)
    :drop => {
      if @seats.find(:empty) is some(slot) { @seats[slot] = :loose }
      tab.press("n")
    }
    :choose(preset) => tab.click(preset.label)
    :capture_button => {
      @note_capture(tab)
      tab.click("Capture the valleys")
    }
    :capture_key => {
      @note_capture(tab)
      tab.press("c")
    }
    :aside(aside) => step_aside(tab, aside)
  }
}

// The pins are on hills, and the voice is changed after the first capture, so that a stray move or
// a stray capture would show.
fn play(steps: [Step]) {
  tab = open_tab("/?beads=p30_p640_1150_p250_p830_p1490&voice=gong")
  tab.set_frame_rate(10)
  var model = Model {
    seats: [:pinned(30), :pinned(640), :loose, :pinned(250), :pinned(830), :pinned(1490)],
  }

  opening: List<Step> = [:capture_button, :choose(:flute)]
  for step in opening + steps {
    saved = tab.stored(:unsent, "scale")
    model.take_step(tab, step)
    wait(100ms)
    expect seats_shown(tab) == model.seats
    expect tab.texts(css(".key strong")).join(" ") == model.intervals
    expect tab.texts(css(".summary")) == [model.summary]
    expect step is :capture_button | :capture_key or tab.stored(:unsent, "scale") == saved
  }
}

// Every kind of step, in an order that the seed decides. A page is too slow to open for each of the
// 200 lists that a test's parameter would get.
fn shuffled_steps(seed: Int) -> List<Step> {
  var rng = random.new(u64(seed))
  var steps = Aside.all.map(aside => Step.aside(aside))
  for preset in Preset.all { steps.push(:choose(preset)) }
  for _ in 0..2 {
    steps.extend([:drop, :capture_button, :capture_key])
    for act in OnBead.all { steps.push(:on(Slot(rng.below(names.size)), act)) }
  }

  rng.shuffle(edit steps)
  steps
}

test "only a bead's own controls change its pin, and only a capture the scale" {
  set_time_limit(120s)
  play(shuffled_steps(each(1..=4)))
}

test "each control of each bead leaves the other pins alone" {
  set_time_limit(120s)
  act = each(OnBead.all)
  play(List.filled_by(6, step => Step.on(Slot(5 - step), act)))
}

test "no other control changes a pin or the scale, whether it's turned on or off" {
  set_time_limit(120s)
  play(Aside.all.flat_map(aside => [Step.aside(aside), Step.aside(aside)]))
}

test "the meter never rises while beads roll, in any voice" {
  set_time_limit(120s)
  tab = open_tab("/?beads=p0_130_560_640_1090_1330&voice={each(Preset.all).name}")
  tab.set_frame_rate(20)
  var readings = List<F64>()
  for _ in 0..20 {
    readings.push(tab.texts(css(".total"))[0].to_float() else panic("the meter shows a number"))
    wait(50ms)
  }

  expect readings == readings.sorted().reversed() and readings[19] < readings[0]
}
