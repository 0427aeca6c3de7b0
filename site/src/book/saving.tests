// Saving mornings. Races between tabs are in slips.tests, and a damaged book is in unread.tests.
import test_tabs { css, open_tab }
import ../helpers { heading, paused_at, score, skip_morning }

with test_tabs

test "a finished morning outlasts a reload, and a half-watched one starts over" {
  tab = open_tab("/")
  skip_morning(tab)
  tab.click("Watch the morning")
  tab.type("Time", "400")
  tab.reload()
  expect heading(tab) == "Morning 2."
  expect score(tab) == "3 of 12 were fed on morning 1"
}

const clash = "Another tab has already written morning 1 in the book."

test "a morning is written once, though it's finished twice here and again in another tab" {
  (tab, other) = (paused_at(10), paused_at(720))
  other.type("Time", "700")
  other.type("Time", "720")
  tab.click("Skip to 8:00")
  expect tab.is_visible(clash) and not other.is_visible(clash)
  tab.click("Arrange for tomorrow")
  expect heading(tab) == "Morning 2."
}

test "a tab that's being arranged follows the mornings of another" {
  (tab, other) = (open_tab("/"), open_tab("/"))
  skip_morning(other)
  expect score(tab) == "3 of 12 were fed on morning 1"
}

test "the days go on when nothing can be saved" {
  tab = open_tab("/")
  tab.set_storage_full(true)
  tab.click("Pile brush")
  skip_morning(tab)
  skip_morning(tab)
  expect heading(tab) == "Morning 3." and tab.count(css(".brush-pile")) == 1
}
