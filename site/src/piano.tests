// Piano tuning, and the two seconds for which the beads then wait.
import test_tabs { BrowserTab, css, open_tab, wait }
import ./helpers {
  Ear, grab, mute, notes_played, open_at_rest, pitch_of, pitches_heard, point_at, scales_listed,
  tall_phone, valleys,
}
import ./sound/speaker { Speaker }

with test_tabs, Speaker = Ear {}

const major_chord = "/?beads=p0_386_702&voice=strings"

fn pitches(tab: BrowserTab) -> List<Int> {
  tab.texts(css(".reading strong")).map(name => pitch_of(tab, name))
}

fn meter(tab: BrowserTab) -> Text { tab.texts(css(".total"))[0] }

test "a pure major chord hums as a piano's for two seconds, and then rolls back" {
  tab = open_at_rest(major_chord)
  expect meter(tab) == "4.82" and pitches_heard() == []
  tab.click("Piano tuning")
  expect pitches(tab) == [0, 400, 700] and pitches_heard() == [0, 400, 700]
  expect tab.texts(css(".reading span")) == ["C4", "E4", "G4"] and meter(tab) == "5.44"
  wait(1.9s)
  expect pitches(tab) == [0, 400, 700] and tab.count(css(".total.rolling")) == 0
  wait(200ms)
  expect tab.count(css(".total.rolling")) == 1
  wait(1s)
  expect pitches(tab) == [0, 386, 702] and meter(tab) == "4.82"
}

test "the landscape is that of the tuned chord" {
  tuned = open_at_rest("/?beads=p0_p400&voice=strings")
  tab = open_at_rest(major_chord)
  pure = valleys(tab)
  tab.click("Piano tuning")
  wait(1.5s)
  expect valleys(tab) == valleys(tuned) and valleys(tab) != pure
  expect tab.attribute(css(".ridge"), "d") == tuned.attribute(css(".ridge"), "d")
}

test "a bead may roll to another valley than it came from" {
  tab = open_at_rest("/?beads=p0_267&voice=strings")
  expect meter(tab) == "2.43"
  tab.click("Piano tuning")
  expect pitches(tab) == [0, 300] and meter(tab) == "2.45"
  wait(3s)
  expect pitches(tab) == [0, 316] and meter(tab) == "2.18"
}

test "a bead goes to its nearest key, and upward from halfway" {
  (from, to) = each((349, 300), (350, 400), (-150, -100), (-151, -200), (1550, 1600), (700, 700))
  tab = open_at_rest("/?beads={from}")
  expect pitches(tab) == [from]
  tab.click("Piano tuning")
  expect pitches(tab) == [to]
}

test "a pinned bead stays between two keys" {
  tab = open_at_rest("/?beads=p30_p350_732&voice=strings")
  tab.click("Piano tuning")
  expect pitches(tab) == [30, 350, 700]
}

test "the button is disabled on an empty line, and is there on a full one" {
  tab = open_at_rest("/?beads=349")
  tab.click("Remove Pearl")
  expect tab.is_disabled("Piano tuning")
  for _ in 0..6 { tab.click("Drop a bead") }
  tab.click("Piano tuning")
  expect pitches(tab).size == 6 and pitches(tab).all(at => at % 100 == 0)
}

test "a press changes neither the voice, nor Yours, nor a scale, nor the choice" {
  set_time_limit(120s)
  tab = open_at_rest("/?beads=p0_240&voice=gong")
  for control in ["Capture the valleys", "Keep", "Choose Gong"] { tab.click(control) }
  expect meter(tab) == "2.32"
  tab.click("Piano tuning")
  expect pitches(tab) == [0, 200] and meter(tab) == "3.01"
  expect notes_played(tab) == [0, 240, 335, 480, 720, 960, 1200, 1440]
  expect scales_listed(tab) == "Latest capture, Gong*"
  expect tab.texts(css(".voice-name")) == ["Gong"] and tab.is_disabled("Yours")
  wait(3s)
  expect pitches(tab) == [0, 240]
}

test "another press starts the two seconds again" {
  tab = open_at_rest(major_chord)
  tab.click("Piano tuning")
  wait(1.5s)
  tab.click("Piano tuning")
  wait(1.5s)
  expect pitches(tab) == [0, 400, 700]
  wait(400ms)
  expect pitches(tab) == [0, 400, 700]
  wait(1s)
  expect pitches(tab) == [0, 386, 702]
}

test "a press stops beads that are rolling fast, and they start again slowly" {
  tab = open_tab("/?beads=p0_150&voice=flute")
  tab.set_frame_rate(20)
  wait(400ms)
  expect tab.count(css(".total.rolling")) == 1
  tab.click("Piano tuning")
  on_key = pitch_of(tab, "Amber")
  wait(1.9s)
  expect on_key % 100 == 0 and pitch_of(tab, "Amber") == on_key
  wait(250ms)
  expect 0 < (pitch_of(tab, "Amber") - on_key).abs() <= 10
}

test "the keyboard presses the button and starts the sound, unless it has been turned off" {
  tab = open_at_rest(major_chord)
  tab.press_in("Piano tuning", each("enter", "space"))
  expect pitches_heard() == [0, 400, 700] and not Speaker.wake.calls.is_empty()
  tab.click("Mute")
  tab.press_in("Piano tuning", "enter")
  expect pitches_heard() == []
}

fn half_a_second_after_a_press(address: Str) -> BrowserTab {
  tab = open_at_rest(address)
  tab.click("Piano tuning")
  wait(500ms)
  tab
}

type Ending = hold | arrow | shift_arrow | drop_button | drop_key | reload

test "taking hold of a bead, an arrow, a drop or a reload ends the wait" {
  set_time_limit(120s)
  tab = half_a_second_after_a_press(major_chord)
  ending = each(Ending.all)
  match ending {
    :hold => grab(tab, "Sky")
    :arrow => tab.press_in("Sky bead", "right")
    :shift_arrow => tab.press_in("Sky bead", "shift+right")
    :drop_button => tab.click("Drop a bead")
    :drop_key => tab.press("n")
    :reload => {
      mute(tab)
      tab.reload()
    }
  }

  wait(1s)
  expect pitch_of(tab, "Amber") != 400
  if ending == :reload { expect pitches(tab) == [0, 386, 702] }
}

type Aside =
  | pin
  | unpin
  | remove
  | focus
  | hold_pinned
  | arrow_on_pinned
  | arrow_at_end
  | refused_drop
  | voice
  | capture
  | note
  | mute
  | link
  | help
  | leave

test "nothing else ends the wait, or makes it longer" {
  set_time_limit(120s)
  tab = half_a_second_after_a_press("/?beads=p0_386_702_p1200_p-200_1586&voice=strings")
  expect pitches(tab) == [0, 400, 700, 1200, -200, 1600]
  match each(Aside.all) {
    :pin => tab.click("Pin Sky")
    :unpin => tab.click("Pin Pearl")
    :remove => tab.click("Remove Sky")
    :focus => tab.focus("Sky bead")
    :hold_pinned => grab(tab, "Pearl")
    :arrow_on_pinned => tab.press_in("Pearl bead", "right")
    :arrow_at_end => tab.press_in("Violet bead", "right")
    :refused_drop => tab.press("n")
    :voice => tab.click("Reed")
    :capture => tab.press("c")
    :note => tab.press("q")
    :mute => tab.click("Mute")
    :link => tab.click("Copy link")
    :help => tab.press("?")
    :leave => {
      tab.hide()
      tab.show()
    }
  }

  wait(1.4s)
  expect tab.attribute(css("#bead-1"), "aria-valuenow") == "400"
  wait(400ms)
  expect tab.attribute(css("#bead-1"), "aria-valuenow") != "400"
}

// Amber's valley goes when Sky is tuned, so its hand would draw it down the slope at once.
test "a held bead stays where it is, and neither dragging it nor letting go ends the wait" {
  set_time_limit(120s)
  tab = open_at_rest("/?beads=p0_386_1088&voice=strings")
  grab(tab, "Amber")
  point_at(tab, 400)
  wait(500ms)
  expect pitches(tab) == [0, 386, 1088]
  tab.press_in("Piano tuning", "enter")
  wait(500ms)
  expect pitches(tab) == [0, 386, 1100] and tab.count(css("#bead-1.held")) == 1
  point_at(tab, 580)
  dragged = pitch_of(tab, "Amber")
  wait(500ms)
  tab.pointer_up()
  wait(900ms)
  expect dragged > 500 and pitches(tab) == [0, dragged, 1100]
  wait(1s)
  expect pitch_of(tab, "Sky") != 1100
}

test "a bead that Shift holds stays in the hand, and its next arrow ends the wait" {
  tab = open_at_rest(major_chord)
  tab.focus("Sky bead")
  tab.key_down("shift")
  tab.press("right")
  tab.click("Piano tuning")
  wait(500ms)
  expect pitches(tab) == [0, 400, 702] and tab.count(css("#bead-2.held")) == 1
  tab.press("right")
  wait(1s)
  expect pitch_of(tab, "Amber") != 400
}

test "a tap tunes a full line on a phone, which doesn't scroll sideways" {
  set_time_limit(120s)
  tab = open_at_rest(
    "/?beads=p0_386_702_969_1200_1586&voice=strings",
    size: tall_phone,
    has_touch: true,
  )
  tab.tap("Piano tuning")
  expect pitches_heard() == [0, 400, 700, 1000, 1200, 1600]
  expect not tab.overflows_horizontally(css("html"))
}

test "a second finger presses the button while the first holds a bead or a key" {
  set_time_limit(120s)
  tab = open_at_rest(major_chord, size: tall_phone, has_touch: true)
  tab.press("c")
  holds_bead = each(true, false)
  tab.finger_down(css(if holds_bead { "#bead-2" } else { ".key:first-child" }), 20.0, 20.0)
  tab.finger_down("Piano tuning", 20.0, 20.0, finger: 2)
  tab.finger_up(finger: 2)
  tab.finger_up()
  wait(1.5s)
  expect pitches(tab) == [0, 400, if holds_bead { 702 } else { 700 }]
}
