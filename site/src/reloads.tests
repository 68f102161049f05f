import random
import test_tabs { BrowserTab, css, open_tab, wait }
import ./helpers { Ear, beads_shown, grab, mute, open_at_rest, point_at, voice_name }
import ./sound/speaker { Speaker }

// These use the real speaker, since a page that's being left can't reach a test's own.
with test_tabs

test "a reload brings back the tab's own beads and voice, and a link still shows the link's" {
  set_time_limit(120s)
  tab = open_tab("/?beads=p0_702&voice=strings")
  tab.set_frame_rate(20)
  grab(tab, "Amber")
  point_at(tab, 380)
  tab.pointer_up()
  wait(1s)
  tab.click("Pin Amber")
  tab.click("Bell")
  tab.type("Stretch them all", "1260")
  wait(2s)
  tab.reload()
  expect (beads_shown(tab), voice_name(tab)) == ("Pearl p0, Amber p386", "Reshaped bell")
  expect tab.value("Stretch them all") == "1260"

  other = open_at_rest()
  expect (beads_shown(other), voice_name(other)) == ("Pearl p0, Amber 702", "Strings")
  expect other.is_disabled("Yours")
  other.click("Remove Pearl")
  other.click("Gong")
  wait(2s)
  expect beads_shown(tab) == "Pearl p0, Amber p386"
  tab.reload()
  expect (beads_shown(tab), voice_name(tab)) == ("Pearl p0, Amber p386", "Reshaped bell")

  tab.visit("/?beads=p500&voice=reed")
  expect (beads_shown(tab), voice_name(tab)) == ("Pearl p500", "Reed")
}

test "Yours lasts through a reload, and changes neither a pin nor the scale" {
  set_time_limit(120s)
  tab = open_at_rest()
  tab.click("Capture the valleys")
  notes = tab.texts(css(".key .note"))
  tab.click("Bell")
  tab.type("Stretch them all", "1260")
  tab.click("Overtone 2")
  tab.click("Reed")
  wait(2s)
  tab.reload()
  expect voice_name(tab) == "Reed"
  tab.click("Yours")
  expect voice_name(tab) == "Reshaped bell" and tab.value("Stretch them all") == "1260"
  expect tab.attribute("Overtone 2", "aria-pressed") == "false"
  expect beads_shown(tab).starts_with("Pearl p0,") and tab.texts(css(".key .note")) == notes
}

test "opening the link that was last opened or copied shows the link, and keeps Yours" {
  set_time_limit(120s)
  tab = open_tab("/?beads=p0_p702&voice=reed")
  if each(false, true) { tab.click("Copy link") }
  link = tab.address()
  tab.click("Remove Pearl")
  tab.click("Overtone 2")
  expect tab.address() == "{link}#changed"
  tab.visit(link)
  expect (beads_shown(tab), voice_name(tab)) == ("Pearl p0, Amber p702", "Reed")
  tab.click("Yours")
  expect voice_name(tab) == "Reshaped reed"
}

test "marking a link leaves the focus and the scroll alone" {
  set_time_limit(120s)
  tab = open_tab("/?beads=p0&voice=reed")
  tab.resize(360, 400)
  tab.focus("Overtone 2")
  place = tab.bounding_box("Overtone 2")
  tab.press("enter")
  wait(1s)
  expect tab.address().ends_with("#changed") and tab.is_focused("Overtone 2")
  expect tab.bounding_box("Overtone 2") == place
}

test "a bead that's held at a reload comes back loose, and rolls from there" {
  set_time_limit(120s)
  tab = open_at_rest()
  grab(tab, "Amber")
  point_at(tab, 1150)
  tab.reload()
  wait(2s)
  expect beads_shown(tab) == "Pearl p0, Amber 1200"
}

test "after a reload, the landscape and a capture are those of the last loose bead" {
  set_time_limit(120s)
  tab = open_at_rest("/?beads=p0_386_702&voice=strings")
  tab.click("Amber bead")
  expect tab.texts(css(".caption h2")) == ["What Amber feels"]
  tab.reload()
  expect beads_shown(tab) == "Pearl p0, Amber 386, Sky 702"
  expect tab.texts(css(".caption h2")) == ["What Sky feels"]
  tab.click("Capture the valleys")
  expect (tab.stored(:unsent, "scale") else "").contains(
    "[0,193,386,702,772,884,969,1088,1200,1270,1467,1586]"
  )
}

test "a link that leaves out the beads or the voice gets the opening ones, and not the tab's" {
  set_time_limit(120s)
  tab = open_at_rest("/?beads=p100_p500&voice=bell")
  tab.visit("/?voice=gong")
  wait(2s)
  expect (beads_shown(tab), voice_name(tab)) == ("Pearl p0, Amber 720", "Gong")
  tab.visit("/?beads=p100")
  expect (beads_shown(tab), voice_name(tab)) == ("Pearl p100", "Strings")
}

test "an empty line stays empty, and saved work that's damaged is ignored" {
  set_time_limit(120s)
  tab = open_at_rest()
  tab.click("Remove Pearl")
  tab.click("Remove Amber")
  tab.reload()
  expect beads_shown(tab) == ""
  tab.store(:session, "work", tab.stored(:session, "work").map(it => it.replace("1200", "9999")))
  tab.reload()
  wait(2s)
  expect beads_shown(tab) == "Pearl p0, Amber 702"
}

test "the page says once that it can't save, and goes on" {
  set_time_limit(120s)
  tab = open_at_rest()
  tab.set_storage_full(true)
  tab.click("Gong")
  wait(2s)
  expect beads_shown(tab) == "Pearl p0, Amber 720"
  expect tab.count(css(".toast", showing: "Your beads and voice couldn't be saved")) == 1
}

fn work_shown(tab: BrowserTab) -> List<Text> {
  levels = List.filled_by(8, index => tab.value("Level of overtone {index + 1}"))
  yours = if tab.is_disabled("Yours") { "no voice of yours" } else { "a voice of yours" }
  [beads_shown(tab), voice_name(tab), yours, tab.texts(css(".multiple")).join(" ")] + levels
}

type Step = drop | pin | remove | hop | preset | stretch | level | copy_link | open_link

fn take_step(tab: BrowserTab, step: Step, edit rng: random.Rng) {
  names = tab.texts(css(".reading strong"))
  name = names[rng.below(names.size)]
  match step {
    :drop => tab.press("n")
    :pin => tab.click("Pin {name}")
    :remove => if names.size > 1 { tab.click("Remove {names[0]}") }
    :hop => tab.press_in("{name} bead", "right")
    :preset => tab.click(["Reed", "Bell", "Gong"][rng.below(3)])
    :stretch => tab.type("Stretch them all", "{1100 + 20 * rng.below(10)}")
    :level => tab.type("Level of overtone 3", "{rng.below(101)}")
    :copy_link => tab.click("Copy link")
    :open_link => {
      tab.visit("/?beads=p130_p640_p1150&voice=flute")
      expect (beads_shown(tab), voice_name(tab)) == ("Pearl p130, Amber p640, Sky p1150", "Flute")
    }
  }
}

test "a reload changes nothing, whatever came just before it and however the tab was opened"
    with Speaker = Ear {} {
  set_time_limit(120s)
  address = each("/", "/?beads=p30_p640_1150&voice=gong", "/?voice=reed", "/?beads=oops")
  var rng = random.new(u64(address.size))
  var steps = Step.all[..] + Step.all
  rng.shuffle(edit steps)
  tab = open_tab(address)
  tab.set_frame_rate(10)
  for step in steps {
    take_step(tab, step, edit rng)
    wait(300ms)
    mute(tab)
    before = work_shown(tab)
    tab.reload()
    expect work_shown(tab) == before
  }
}

test "nothing that's done at random breaks the page" {
  set_time_limit(120s)
  tab = open_at_rest()
  tab.run_random_steps(80)
}
