// What the page's tests share: ways to open it, steps to take, and things to read back.
import json
import test_tabs { BoundingBox, BrowserTab, css, open_blank_tab, open_tab }
import ./rules/garden { Garden }
import ./rules/journal { Journal }

pub fn open_book(saved: Str) -> BrowserTab {
  tab = open_tab("/")
  tab.store(:local, "journal", saved)
  tab.reload()
  tab
}

pub fn open_with(layout: Garden, book: Journal? = none) -> BrowserTab {
  tab = if book is some(kept) { open_book(json.encode(kept)) } else { open_tab("/") }
  tab.store(:local, "garden", json.encode(layout))
  tab
}

pub fn open_comparison(book: Journal, layout: Garden) -> BrowserTab {
  tab = open_with(layout, book: book)
  tab.click("What if?")
  tab
}

// The page on a screen of a known size.
pub data Screen { tab: BrowserTab, width: Int, height: Int }

pub fn Screen.new(
  width: Int,
  height: Int,
  has_touch: Bool = true,
  layout: Garden? = none,
) -> Screen {
  tab = open_blank_tab()
  if has_touch { tab.add_touch_screen() }
  tab.resize(width, height)
  if layout is some(kept) { tab.store(:local, "garden", json.encode(kept)) }
  tab.visit("/")
  Screen { tab, width, height }
}

pub fn paused_at(tick: Int) -> BrowserTab {
  tab = open_tab("/")
  play_until(tab, tick)
  tab
}

pub fn at_eight(layout: Garden, book: Journal? = none) -> BrowserTab {
  tab = open_with(layout, book: book)
  play_to_eight(tab)
  tab
}

// Starts the next morning, and leaves it paused at this tick.
pub fn play_until(tab: BrowserTab, tick: Int) {
  tab.click("Watch the morning")
  tab.click("Pause")
  tab.type("Time", "{tick}")
}

// Plays the next morning, and stays on its verdict.
pub fn play_to_eight(tab: BrowserTab) {
  tab.click("Watch the morning")
  tab.click("Skip to 8:00")
}

// Plays the next morning, and goes back to arranging.
pub fn skip_morning(tab: BrowserTab) {
  play_to_eight(tab)
  tab.click("Arrange for tomorrow")
}

// Changes the seed in Hopper A, and leaves its editor open.
pub fn fill_hopper(tab: BrowserTab, seed: Str) {
  tab.press_in("Hopper A", "enter")
  tab.click(seed)
}

pub fn ask_about(tab: BrowserTab, day: Int) {
  tab.click("Mornings")
  tab.click("Tear out morning {day}")
  expect tab.is_visible("Tear out morning {day}? This can't be undone.")
}

pub fn tear_out(tab: BrowserTab, day: Int) {
  ask_about(tab, day)
  tab.click("Tear it out")
}

pub fn listed(tab: BrowserTab) -> Text {
  tab.click("Mornings")
  tab.texts(css(".book tbody td:first-child")).join(" ")
}

pub fn heading(tab: BrowserTab) -> Text { tab.texts(css(".forecast b")).join("") }

pub fn time(tab: BrowserTab) -> Text { tab.texts(css(".time")).join("") }

pub fn score(tab: BrowserTab) -> Text { tab.texts(css(".score")).join("") }

pub fn total(tab: BrowserTab) -> Text { tab.texts(css(".total p")).join("") }

// The title of the piece whose notes are open.
pub fn chosen(tab: BrowserTab) -> Text { tab.texts(css("aside:has(button) > header h2")).join("") }

// The first columns of each row, in the table that has this class or is inside something that does.
pub fn rows(tab: BrowserTab, class: Str, columns: Int) -> List<Text> {
  tab.texts(css(".{class} td:nth-child(-n + {columns})")).chunks(columns).map(it => it.join(" | "))
}

pub fn saved_garden(tab: BrowserTab) -> Garden {
  json.decode<Garden>(tab.stored(:local, "garden") else panic("it's saved"))
}

pub fn notes_show_their_end(tab: BrowserTab) -> Bool {
  (notes, last) = (tab.bounding_box(css("aside")), tab.bounding_box(css("aside > :last-child")))
  last.y + last.height <= notes.y + notes.height
}

pub fn encloses(outer: BoundingBox, inner: BoundingBox) -> Bool {
  outer.x <= inner.x <= outer.x + outer.width - inner.width
    and outer.y <= inner.y <= outer.y + outer.height - inner.height
}
