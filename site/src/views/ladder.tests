import test_tabs { css, wait }
import ../helpers { Ear, open_at_rest }
import ../sound/speaker { Speaker }

with test_tabs, Speaker = Ear {}

// In multiples of the lower bead, the upper one has 1.5, 3, 4.5, 6, 7.5, 9 and 10.5. So 3 and 6
// match, and only 7.5 is close to another, which is 7.
test "a fifth has two overtones that match, and one pair that clashes" {
  tab = open_at_rest()
  expect tab.texts(css(".tally")) == ["2 match", "1 clash"]
  expect (tab.count(css(".meeting.matched")), tab.count(css(".meeting.clashing"))) == (2, 1)
  expect tab.count(css(".rung")) == 14
  tab.click("Overtone 6")
  expect tab.texts(css(".tally")) == ["2 match", "0 clash"] and tab.count(css(".rung")) == 12
}

test "pinned beads clash when their overtones are stretched out from under them" {
  tab = open_at_rest()
  tab.click("Pin Amber")
  tab.click("Flute")
  expect tab.texts(css(".tally")) == ["1 match", "0 clash"]

  // The third harmonic of middle C is 2102 cents into a picture of 3702, which is 296 units wide.
  match_x = (tab.attribute(css(".meeting"), "x1") else "").to_float() else 0.0
  expect match_x.is_near(174.07, 0.01)
  tab.type("Stretch them all", "1260")
  wait(1s)
  expect tab.texts(css(".tally")) == ["0 match", "1 clash"]
}

test "a bead by itself meets nothing" {
  tab = open_at_rest()
  tab.click("Remove Pearl")
  expect tab.texts(css(".tally")) == ["0 match", "0 clash"] and tab.count(css(".rail")) == 1
}
