import test_tabs { BrowserTab, open_tab }

// The example with some entries changed, starting on Monday 3 May 2027 unless one of them says not.
pub fn open_started(changes: [(Str, Str)]) -> BrowserTab {
  tab = open_tab("/")
  tab.type("Start date", "2027-05-03")
  for (label, text) in changes { tab.type(label, text) }
  tab
}
