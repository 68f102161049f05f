import test_tabs { BrowserTab, css, open_tab, wait }

// Opens the page, and waits for the opening bead to roll into its valley.
pub fn open_at_rest() -> BrowserTab {
  tab = open_tab("/")
  wait(2s)
  tab
}

pub fn pitch_of(tab: BrowserTab, name: Str) -> Int {
  (tab.attribute("{name} bead", "aria-valuenow") else "").to_int() else panic("a bead has a pitch")
}

pub fn valleys(tab: BrowserTab) -> Text { tab.texts(css(".valley")).join(" ") }
