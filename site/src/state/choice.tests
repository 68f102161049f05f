import test_tabs { BrowserTab, css, open_tab, wait }
import ../helpers {
  Ear, beads_shown, capture, capture_and_keep, gong_notes, heard, key_notes, mute, notes_played,
  open_at_rest, pitch_of, remove_scale, rename, scales_listed, voice_name,
}
import ../sound/speaker { Speaker }

with test_tabs, Speaker = Ear {}

const notes = "0_240_335_480_720_960_1200_1440"
const gong = "/?scale=Gong&notes={notes}&root=0&timbre=gong&v=1"

fn copy_scale_link(tab: BrowserTab) -> Text {
  tab.click("Copy scale link")
  "/?{(tab.copied() else "").cut('?').1 else ""}"
}

// The latest capture is of two pinned beads in Bell.
fn open_with_bell() -> BrowserTab {
  tab = open_tab("/?beads=p0_p386&voice=bell", browser: "friend")
  tab.set_frame_rate(4)
  tab.click("Capture the valleys")
  mute(tab)
  tab
}

fn has_bell_beads(tab: BrowserTab) -> Bool {
  (pitch_of(tab, "Pearl"), pitch_of(tab, "Amber")) == (0, 386)
    and tab.count(css(".bead.pinned")) == 2
    and tab.texts(css(".voice-name")) == ["Bell"]
}

test "a scale's link is listed and chosen in that tab alone, and changes nothing else" {
  set_time_limit(120s)
  sender = open_tab("/?beads=p0")
  expect sender.is_disabled("Copy scale link")
  capture_and_keep(sender, "Gong")
  rename(sender, "Gong", "Sléndro & 5 #1?")
  expect copy_scale_link(sender) == gong
  sender.click("Choose Sléndro & 5 #1?")
  link = copy_scale_link(sender)
  expect (sender.copied() else "").starts_with("http")
  mute(sender)

  tab = open_with_bell()
  bell_notes = key_notes(tab)
  tab.visit(link)
  expect scales_listed(tab) == "Sléndro & 5 #1? from a link*, Latest capture"
  expect has_bell_beads(tab) and notes_played(tab) == [0, 240, 335, 480, 720, 960, 1200, 1440]
  tab.press("w")
  expect heard().map(tone => tone.partials[1].height) == [1200, 1200, 720]
  expect scales_listed(open_tab("/?beads=p0", browser: "friend")) == "Latest capture*"

  tab.click("Choose Latest capture")
  mute(tab)
  tab.reload()
  expect scales_listed(tab) == "Sléndro & 5 #1? from a link, Latest capture*"
  expect key_notes(tab) == bell_notes and has_bell_beads(tab)
  tab.click("Choose Sléndro & 5 #1?, from a link")
  tab.click("Keep")
  expect scales_listed(tab) == "Sléndro & 5 #1? from a link*, Latest capture, Sléndro & 5 #1?"
}

test "a link to a scale and to beads counts as a scale's link alone, even after a reload" {
  set_time_limit(120s)
  tab = open_at_rest("/?beads=p100_p500&voice=bell", frame_rate: 4)
  tab.visit("/?scale=Fifth&notes=0_702&root=0&timbre=gong&v=1&beads=p900&voice=reed")
  for _ in 0..2 {
    expect scales_listed(tab) == "Fifth from a link*" and key_notes(tab) == "C4, G4 +2"
    expect (beads_shown(tab), voice_name(tab)) == ("Pearl p100, Amber p500", "Bell")
    expect tab.address() == "/?beads=p100_p500&voice=bell#changed"
    tab.reload()
  }
}

test "a damaged link offers no scale, and says so once" {
  set_time_limit(120s)
  thirteen = "{notes}_1470_1500_1530_1560_1590"
  damaged = gong.replace(notes, each("0_24", "240_0", "0_1601", thirteen))
  tab = open_with_bell()
  tab.visit(gong)
  tab.visit(damaged)
  expect tab.is_visible("This scale link is damaged, so it offers no scale.")
  expect scales_listed(tab) == "Latest capture*" and has_bell_beads(tab)
  tab.reload()
  expect tab.count(css(".toast")) == 0 and has_bell_beads(tab)
}

test "a link's scale stays through a capture and Copy link, until another link is opened" {
  set_time_limit(120s)
  tab = open_with_bell()
  tab.visit(gong)
  capture(tab, "Reed")
  tab.click("Copy link")
  expect (tab.copied() else "").ends_with("/?beads=p0_p386&voice=reed")
  mute(tab)
  tab.reload()
  expect scales_listed(tab) == "Gong from a link, Latest capture*"
  tab.visit(gong)
  expect scales_listed(tab) == "Gong from a link*, Latest capture"
  tab.visit(gong.replace("Gong", "Other"))
  expect scales_listed(tab) == "Other from a link*, Latest capture"
  tab.visit("/?beads=p0_p386&voice=reed")
  expect scales_listed(tab) == "Latest capture*"
}

test "a scale's link leaves work that has moved on from its own link, and Yours, even after Back" {
  set_time_limit(120s)
  tab = open_with_bell()
  tab.click("Remove Pearl")
  tab.click("Overtone 2")
  tab.click("Reed")
  tab.visit(gong)
  if each(false, true) { tab.back() }
  expect tab.count(css(".bead")) == 1 and pitch_of(tab, "Amber") == 386
  expect tab.texts(css(".voice-name")) == ["Reed"] and key_notes(tab) == gong_notes
  tab.click("Yours")
  expect tab.texts(css(".voice-name")) == ["Reshaped bell"]
}

test "in a new browser a link's scale is all there is, and a removed copy leaves empty keys" {
  set_time_limit(120s)
  tab = open_tab(gong)
  tab.set_frame_rate(4)
  expect tab.address() == "/" and scales_listed(tab) == "Gong from a link*"
  expect tab.is_visible("The keys now play “Gong”, from this link.")
  expect copy_scale_link(tab) == gong
  tab.click("Keep")
  tab.click("Choose Gong")
  remove_scale(tab, "Gong")
  expect scales_listed(tab) == "Gong from a link" and key_notes(tab) == ""
}

test "a link's name that's taken is numbered, and cut short to fit" {
  set_time_limit(120s)
  long = "x".repeat(40)
  tab = open_with_bell()
  for root in [0, 240] {
    tab.visit(gong.replace("Gong", long).replace("root=0", "root={root}"))
    tab.click("Keep")
    wait(1s)
    mute(tab)
  }

  expect tab.texts(css(".kept")) == [long, "{"x".repeat(38)} 2"]
}

test "a link's scale can be played even if the tab's work can't be saved" {
  set_time_limit(120s)
  tab = open_with_bell()
  tab.set_storage_full(true)
  tab.visit(gong)
  wait(1s)
  expect scales_listed(tab) == "Gong from a link*, Latest capture" and has_bell_beads(tab)
  expect tab.count(css(".toast", showing: "will lose them and your choice of scale")) == 1
}

test "a link's scale is still chosen when Back or Forward loads a link to beads anew" {
  set_time_limit(120s)
  tab = open_with_bell()
  tab.visit("/?beads=p100&voice=reed")
  tab.visit(gong)
  for _ in 0..2 {
    tab.back()
    expect scales_listed(tab) == "Gong from a link*, Latest capture"
  }

  tab.forward()
  expect scales_listed(tab) == "Gong from a link*, Latest capture" and key_notes(tab) == gong_notes
  tab.reload()
  expect scales_listed(tab) == "Gong from a link*, Latest capture"
}
