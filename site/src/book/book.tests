import test_tabs { BrowserTab, css, open_tab }
import ../helpers { open_book, play_to_eight, skip_morning }
import ../rules/samples { old_book }

with test_tabs

// The heading and first rows of the visits, and of the near meetings.
fn listings(tab: BrowserTab) -> List<Text> {
  ["Visits", "Near meetings"].flat_map(chapter => {
    tab.click(chapter)
    tab.texts(css(".book h3, .book tbody td"))
  })
}

test "every chapter of a new book is blank" {
  tab = open_tab("/")
  for chapter in Chapter.all {
    tab.click(chapter.label)
    expect tab.has_text(css(".blank"), "These pages are blank.")
  }
}

test "an old morning lists what it did when it was watched, whatever has changed since" {
  set_time_limit(120s)
  tab = open_tab("/")
  for _ in 0..8 { skip_morning(tab) }
  play_to_eight(tab)
  watched = listings(tab)
  expect watched[0].ends_with("visits on morning 9")
  tab.click("Arrange for tomorrow")
  tab.click("Pile brush")
  skip_morning(tab)
  tab.reload()
  tab.click("Mornings")
  tab.click("Watch morning 9")
  tab.click("Pause")
  expect listings(tab) == watched
}

test "a book from the first release lists the visits that it counted" {
  tab = open_book(old_book)
  tab.click("Visits")
  expect tab.is_visible("73 visits on morning 1")
}

test "a morning that would replay differently keeps its totals, and lists no visits" {
  notice = "Morning 1 no longer plays out as it was written, so the book only has its totals."
  tab = open_book(old_book.replace(`"visits":9,"seeds":102`, `"visits":8,"seeds":102`))
  expect tab.texts(css(".profile.admiral dd"))[..2] == ["1 of 1", "8"]
  expect listings(tab) == [] and tab.texts(css(".blank")) == [notice]
  tab.click("Mornings")
  expect not tab.is_visible(notice)
  tab.click("Watch morning 1")
  expect tab.is_visible(notice)

  // The book goes on from there.
  skip_morning(tab)
  expect listings(tab)[0].ends_with("visits on morning 2")
}

test "the page saves the checksum that it always has for the first morning" {
  tab = open_tab("/")
  skip_morning(tab)
  expect tab.stored(:local, "journal") is some(saved) and saved.contains(`"checksum":487449920`)
}
