import json
import test_tabs { BoundingBox, BrowserTab, css, open_tab }
import ./rules/garden { Garden }
import ./rules/journal { Journal }

pub fn paused_at(tick: Int) -> BrowserTab {
  tab = open_tab("/")
  tab.click("Watch the morning")
  tab.click("Pause")
  tab.type("Time", "{tick}")
  tab
}

pub fn skip_morning(tab: BrowserTab) {
  tab.click("Watch the morning")
  tab.click("Skip to 8:00")
  tab.click("Arrange for tomorrow")
}

pub fn open_with(layout: Garden) -> BrowserTab {
  tab = open_tab("/")
  tab.store(:local, "garden", json.encode(layout))
  tab
}

pub fn open_book(saved: Str) -> BrowserTab {
  tab = open_tab("/")
  tab.store(:local, "journal", saved)
  tab.reload()
  tab
}

pub fn open_comparison(book: Journal, layout: Garden) -> BrowserTab {
  tab = open_book(json.encode(book))
  tab.store(:local, "garden", json.encode(layout))
  tab.click("What if?")
  tab
}

// Changes the seed in Hopper A, and leaves its editor open.
pub fn fill_hopper(tab: BrowserTab, seed: Str) {
  tab.press_in("Hopper A", "enter")
  tab.click(seed)
}

pub fn ask_about(tab: BrowserTab, day: Int) {
  tab.click("Mornings")
  tab.click("Tear out morning {day}")
  expect tab.is_visible("Tear out morning {day}? This can't be undone.")
}

pub fn tear_out(tab: BrowserTab, day: Int) {
  ask_about(tab, day)
  tab.click("Tear it out")
}

pub fn listed(tab: BrowserTab) -> Text {
  tab.click("Mornings")
  tab.texts(css(".book tbody td:first-child")).join(" ")
}

pub fn heading(tab: BrowserTab) -> Text { tab.texts(css(".forecast b")).join("") }

pub fn total(tab: BrowserTab) -> Text { tab.texts(css(".total p")).join("") }

pub fn notes_show_their_end(tab: BrowserTab) -> Bool {
  (notes, last) = (tab.bounding_box(css("aside")), tab.bounding_box(css("aside > :last-child")))
  last.y + last.height <= notes.y + notes.height
}

pub fn encloses(outer: BoundingBox, inner: BoundingBox) -> Bool {
  outer.x <= inner.x <= outer.x + outer.width - inner.width
    and outer.y <= inner.y <= outer.y + outer.height - inner.height
}
