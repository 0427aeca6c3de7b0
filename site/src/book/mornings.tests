import json
import test_tabs { css, open_tab }
import ../helpers { heading, open_book, open_with, score, skip_morning }
import ../rules/samples { book_with, kind_garden }

with test_tabs

test "a poor morning is listed, and wins nothing" {
  tab = open_tab("/")
  skip_morning(tab)
  tab.click("Mornings")
  expect tab.texts(css("tbody td"))[..5] == [
    "1",
    "Mild",
    "hopper of sunflower, tray of millet, 0 brush piles",
    "3",
    "Spangle, Rufus, Hazel, Domino, Topsy, Quiff, Soot, Penny, Pip",
  ]
  expect (tab.count(css(".ribbon")), tab.count(css(".won"))) == (4, 0)
  expect tab.texts(css(".ribbon small")) == [
    "Get Pip her breakfast.",
    "Feed all twelve in one morning.",
    "Feed all twelve when the hawk is about.",
    "Feed all twelve in bitter cold.",
  ]
}

test "a week in a kind garden wins each ribbon on its day" {
  tab = open_with(kind_garden())
  for _ in 0..7 { skip_morning(tab) }
  tab.click("Mornings")
  expect tab.texts(css(".won small")) == [1, 1, 5, 7].map(day => "Won on morning {day}.")
}

test "watching an old morning in the middle of a new one loses neither, and adds none" {
  tab = open_tab("/")
  skip_morning(tab)
  tab.click("Pile brush")
  tab.click("Watch the morning")
  tab.click("Mornings")
  tab.click("Watch morning 1")
  expect heading(tab) == "Morning 1." and tab.count(css(".brush-pile")) == 0
  tab.type("Time", "720")
  tab.click("Arrange for tomorrow")
  expect heading(tab) == "Morning 3." and tab.count(css(".brush-pile")) == 1
}

test "an old garden can be restored, and that can be undone" {
  tab = open_tab("/")
  skip_morning(tab)
  tab.click("Hang a feeder")
  tab.click("Mornings")
  tab.click("Restore morning 1's garden")
  expect tab.count(css(".feeder")) == 2
  tab.click("Undo")
  expect tab.count(css(".feeder")) == 3
}

test "Restore takes its own row's garden, and a morning that it cuts short is still written" {
  tab = open_tab("/")
  for addition in ["Hang a feeder", "Hang a feeder", "Pile brush"] {
    skip_morning(tab)
    tab.click(addition)
  }

  tab.click("Watch the morning")
  tab.click("Mornings")
  tab.click("Restore morning 2's garden")
  expect (tab.count(css(".feeder")), tab.count(css(".brush-pile"))) == (3, 0)
  expect heading(tab) == "Morning 5."
}

test "a book with gaps lists and counts just its mornings, each under its own number" {
  tab = open_book(json.encode(book_with([2, 5, 7])))
  expect heading(tab) == "Morning 8."
  expect tab.texts(css(".profile.admiral dd"))[0] == "2 of 3"
  tab.click("Mornings")
  expect tab.texts(css("tbody td:nth-child(-n + 2)"))
    == ["7", "Bitter cold", "5", "Hard frost, hawk", "2", "Mild"]
  tab.click("Watch morning 5")
  tab.type("Time", "720")
  expect score(tab) == "1 of 12 have had breakfast"
}
