import test_tabs { BrowserTab, open_tab }

pub fn paused_at(tick: Int) -> BrowserTab {
  tab = open_tab("/")
  tab.click("Watch the morning")
  tab.click("Pause")
  tab.type("Time", "{tick}")
  tab
}

pub fn skip_morning(tab: BrowserTab) {
  tab.click("Watch the morning")
  tab.click("Skip to 8:00")
  tab.click("Arrange for tomorrow")
}
