import test_tabs { css, open_tab, wait }
import ../helpers { is_pinned, open_at_rest, pitch_of, valleys }

// These use the real speaker, since a page that's being left can't reach a test's own.
with test_tabs

test "a friend who opens the link sees the same beads in the same landscape" {
  tab = open_at_rest()
  tab.click("Bell")
  tab.type("Stretch them all", "1260")
  wait(2s)
  tab.click("Copy link")
  link = tab.copied() else ""
  expect link.starts_with("http") and link.contains("/?beads=p0_737&voice=bell_1260_80.0_")
  friend = open_tab(tab.address(), browser: "friend")
  wait(2s)
  expect pitch_of(friend, "Amber") == 737 and valleys(friend) == valleys(tab)
  expect is_pinned(friend, "Pearl")
  expect friend.is_visible("Reshaped bell")
}

test "a damaged link opens the usual page" {
  tab = open_tab("/?beads=p0_99999&voice=kazoo")
  wait(2s)
  expect pitch_of(tab, "Amber") == 702 and tab.texts(css(".voice-name")) == ["Strings"]
}

test "opening a link leaves the captured scale alone" {
  tab = open_at_rest()
  tab.click("Capture the valleys")
  tab.visit("/?beads=p100&voice=gong")
  expect tab.is_visible("12 notes from Strings") and tab.is_visible("What a new bead would feel")
}
