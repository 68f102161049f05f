import test_tabs { css, open_tab, wait }
import ../helpers { Ear, drop_at, open_at_rest }
import ../sound/speaker { Speaker }

with test_tabs, Speaker = Ear {}

test "an arc is rough until its beads lock, and then names their ratio" {
  tab = open_tab("/")
  expect tab.count(css(".bond")) == 1 and tab.count(css(".bond.locked")) == 0
  expect tab.texts(css(".interval")) == ["625¢"]
  wait(2s)
  expect tab.count(css(".bond.locked")) == 1 and tab.texts(css(".interval")) == ["3:2"]
}

test "each two beads have an arc, and those of the last one touched have labels" {
  set_time_limit(120s)
  tab = open_at_rest()
  drop_at(tab, 400)
  expect tab.count(css(".bond.locked")) == 3
  expect tab.texts(css(".interval")) == ["5:4", "6:5"]
  tab.focus("Amber bead")
  expect tab.texts(css(".interval")) == ["3:2", "6:5"]
}
