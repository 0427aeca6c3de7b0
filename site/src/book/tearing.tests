import json
import test_tabs { BrowserTab, css, open_tab }
import ../helpers {
  ask_about, fill_hopper, heading, listed, open_book, open_with, paused_at, play_to_eight, score,
  skip_morning, tear_out, time, total,
}
import ../rules/entry { Entry }
import ../rules/journal { Journal }
import ../rules/morning { Morning }
import ../rules/samples { book_of, book_with, first_garden_with, kind_garden, old_book, spoiled }

with test_tabs

fn open_the_eight() -> BrowserTab { open_book(json.encode(book_of(8))) }

fn compared(tab: BrowserTab) -> Text { tab.texts(css(".trials td:first-child")).join(" ") }

fn chapter_heading(tab: BrowserTab, chapter: Str) -> Text {
  tab.click(chapter)
  tab.texts(css(".book h3")).join("")
}

// A bird's breakfasts and visits.
fn favorites(tab: BrowserTab, bird: Str) -> List<Text> {
  tab.click("Favorites")
  tab.texts(css(".profile.{bird} dd"))[..2]
}

test "without the newest morning, all goes by the other seven, and the garden is left alone" {
  set_time_limit(120s)
  tab = open_the_eight()
  fill_hopper(tab, "Peanuts")
  tab.click("What if?")
  expect total(tab) == "29 of 84 breakfasts with this garden. The book has 16."
  expect favorites(tab, "admiral") == ["7 of 8", "66"]

  tear_out(tab, 8)
  expect heading(tab) == "Morning 8." and score(tab) == "0 of 12 were fed on morning 7"
  expect chapter_heading(tab, "Visits") == "73 visits on morning 7"
  expect chapter_heading(tab, "Near meetings").ends_with("on morning 7")
  expect favorites(tab, "admiral") == ["6 of 7", "58"]
  expect compared(tab) == "7 6 5 4 3 2 1"
  expect total(tab) == "30 of 84 breakfasts with this garden. The book has 15."

  expect tab.stored(:local, "garden") == json.encode(first_garden_with(:peanuts))
  tab.click("Undo")
  expect tab.stored(:local, "garden") == json.encode(first_garden_with(:sunflower))
  tab.reload()
  expect listed(tab) == "7 6 5 4 3 2 1"
}

test "Keep it, Escape and a reload all leave the book as it was" {
  tab = open_the_eight()
  saved = tab.stored(:local, "journal")
  for answer in ["keep", "escape", "reload"] {
    ask_about(tab, 8)
    expect tab.is_focused("Keep it")
    match answer {
      "keep" => tab.click("Keep it")
      "escape" => tab.press("escape")
      else => tab.reload()
    }

    expect not tab.is_visible("Tear it out")
    expect tab.stored(:local, "journal") == saved and heading(tab) == "Morning 9."
  }
}

test "a torn-out morning's day is played again in another garden" {
  tab = open_the_eight()
  tear_out(tab, 8)
  fill_hopper(tab, "Peanuts")
  play_to_eight(tab)
  expect heading(tab) == "Morning 8." and score(tab) == "5 of 12 have had breakfast"
  expect tab.count(css(".toast")) == 0
  tab.click("Arrange for tomorrow")
  tab.click("What if?")
  expect total(tab) == "29 of 84 breakfasts with this garden. The book has 17."
}

test "a torn-out morning's ribbons can be won again" {
  tab = open_with(kind_garden(), book: book_of(2))
  for is_first in [true, false] {
    play_to_eight(tab)
    expect heading(tab) == "Morning 3."
    expect tab.texts(css("aside .won b")) == ["The smallest regular", "Full house"]
    if not is_first { break }

    tab.click("Arrange for tomorrow")
    tear_out(tab, 3)
    expect tab.count(css(".won")) == 0 and favorites(tab, "pip")[0] == "0 of 2"
    expect tab.texts(css(".advice"))
      == ["Hungry on morning 2. Hopper A was 5.2 m from cover. Pile some brush right beside it."]
  }
}

test "a ribbon passes to the earliest morning that remains and earned it" {
  set_time_limit(120s)
  tab = open_with(kind_garden())
  for _ in 0..5 { skip_morning(tab) }
  for day in [1, 3] { tear_out(tab, day) }
  expect tab.texts(css(".won small")) == [2, 2, 5].map(day => "Won on morning {day}.")
  for day in [2, 5] { tear_out(tab, day) }
  expect tab.texts(css(".won small")) == [4, 4].map(day => "Won on morning {day}.")
}

test "a book with every morning torn out is an ordinary blank one" {
  tab = open_book(json.encode(book_of(2)))
  tab.click("What if?")
  for day in each([2, 1], [1, 2]) { tear_out(tab, day) }
  for _ in 0..2 {
    expect heading(tab) == "Morning 1." and tab.has_text(css(".blank"), "These pages are blank.")
    expect tab.is_disabled("What if?") and tab.count(css(".comparison, .total, .unread-book")) == 0
    expect score(tab) == "The regulars in pecking order"
    tab.reload()
  }
}

test "nothing can be torn out while anything is watched, even at 8:00" {
  set_time_limit(120s)
  tab = open_the_eight()
  tab.click("What if?")
  tab.click("Mornings")
  for (start, leave) in [
    ("Watch the morning", "Arrange for tomorrow"),
    ("Watch morning 3", "Arrange for tomorrow"),
    ("Watch the what-if of morning 5", "Back to arranging"),
  ] {
    tab.click(start)
    expect tab.is_disabled("Tear out morning 8") and tab.count(css(".tear:enabled")) == 0
    tab.type("Time", "720")
    expect tab.count(css(".tear:disabled")) == 9
    tab.click(leave)
    expect tab.count(css(".tear:enabled")) == 9
  }
}

test "a morning that no longer replays can be torn out" {
  tab = open_book(json.encode(spoiled(book_of(3), [3])))
  tear_out(tab, 3)
  expect heading(tab) == "Morning 3." and score(tab) == "3 of 12 were fed on morning 2"
  expect chapter_heading(tab, "Visits") == "76 visits on morning 2"
}

test "a morning from the middle leaves the others as they were, after a reload too" {
  set_time_limit(120s)
  tab = open_the_eight()
  tear_out(tab, 5)
  expect tab.stored(:local, "journal") == json.encode(book_with([1, 2, 3, 4, 6, 7, 8]))
  for _ in 0..2 {
    tab.click("What if?")
    expect heading(tab) == "Morning 9." and score(tab) == "4 of 12 were fed on morning 8"
    expect listed(tab) == "8 7 6 4 3 2 1" and compared(tab) == "8 7 6 4 3 2 1"
    expect total(tab) == "18 of 84 breakfasts with this garden. The book has 18."
    expect favorites(tab, "admiral")[0] == "6 of 7"
    tab.reload()
  }

  // The next morning goes back past the gap.
  for day in [7, 6, 8] { tear_out(tab, day) }
  expect heading(tab) == "Morning 5." and score(tab) == "2 of 12 were fed on morning 4"
}

test "a morning from the first release can be torn out, or stay while a later one is" {
  tab = open_book(old_book)
  skip_morning(tab)
  (torn, kept) = each((1, 2), (2, 1))
  tear_out(tab, torn)
  tab.reload()
  expect listed(tab) == "{kept}" and score(tab).ends_with("were fed on morning {kept}")
}

test "another tab that's arranging follows, and plays on from there" {
  (tab, other) = (open_the_eight(), open_tab("/"))
  for day in [8, 7] { tear_out(tab, day) }
  expect other.texts(css(".forecast")) == ["Morning 7. Bitter cold, -18 °C. Birds need 40% more."]
  expect score(other) == "3 of 12 were fed on morning 6"
  skip_morning(other)
  expect listed(tab) == "7 6 5 4 3 2 1" and listed(other) == "7 6 5 4 3 2 1"
  expect tab.count(css(".toast")) + other.count(css(".toast")) == 0
}

test "a morning that's under way in another tab is written, and doesn't bring a torn-out one back" {
  (tab, other) = (open_the_eight(), paused_at(100))
  tear_out(tab, 8)
  expect heading(other) == "Morning 9." and time(other) == "7:08"
  other.click("Skip to 8:00")
  expect other.count(css(".toast")) == 0 and heading(tab) == "Morning 10."
  expect tab.stored(:local, "journal") == json.encode(book_with([1, 2, 3, 4, 5, 6, 7, 9]))
}

test "a morning that another tab has gone past doesn't fill the gap that's been torn for it" {
  (tab, other) = (open_tab("/"), paused_at(100))
  for _ in 0..2 { skip_morning(tab) }
  tear_out(tab, 1)
  other.click("Skip to 8:00")
  expect other.is_visible(
    "Another tab has already written a later morning, so morning 1 isn't kept."
  )
  expect tab.stored(:local, "journal") == json.encode(book_with([2]))
}

test "a tab that slept through the tearing plays the right morning next" {
  tab = open_book(json.encode(book_of(3)))
  tab.store(:local, "journal", json.encode(book_of(1)), is_heard: false)
  tab.click("Watch the morning")
  expect heading(tab) == "Morning 2." and tab.is_visible("Pause")
  tab.click("Skip to 8:00")
  expect tab.stored(:local, "journal") == json.encode(book_of(2))
}

fn says_gone(tab: BrowserTab, day: Int) -> Bool {
  tab.count(css(".toast")) == 1 and tab.is_visible("Morning {day} was torn out in another tab.")
}

test "a question is withdrawn when another tab tears out its morning, and only then" {
  (tab, other) = (open_book(json.encode(book_of(3))), open_tab("/"))
  ask_about(tab, 3)
  tear_out(other, 1)
  expect tab.is_visible("Tear it out") and tab.count(css(".toast")) == 0
  tear_out(other, 3)
  expect not tab.is_visible("Tear it out") and says_gone(tab, 3)

  // The new morning 3 can be asked about in its turn.
  skip_morning(other)
  expect listed(tab) == "3 2"
  tear_out(tab, 3)
  expect listed(other) == "2"
}

test "the answer is about the morning that was asked about, whatever another tab does meanwhile" {
  (tab, other) = (open_book(json.encode(book_of(3))), open_tab("/"))
  ask_about(tab, 3)
  tear_out(other, 1)
  skip_morning(other)
  tab.click("Tear it out")
  expect tab.stored(:local, "journal") == json.encode(book_with([2, 4]))
}

test "a tab that slept with its question open doesn't tear out a new morning of that number" {
  tab = open_book(json.encode(book_of(2)))
  ask_about(tab, 2)
  var changed = book_of(1)
  if each(true, false) { expect changed.write(2, Entry(Morning(kind_garden(), 2))) }
  tab.store(:local, "journal", json.encode(changed), is_heard: false)
  tab.click("Tear it out")
  expect tab.stored(:local, "journal") == json.encode(changed)
  expect says_gone(tab, 2)
  expect score(tab)
    == if changed.next_day() == 3 {
      "12 of 12 were fed on morning 2"
    } else {
      "3 of 12 were fed on morning 1"
    }
}

test "a tab stops watching a morning that another tears out, but no other morning" {
  set_time_limit(120s)
  tab = open_book(json.encode(book_of(2)))
  way = each("just played", "again", "visit", "what-if")
  if way != "just played" { skip_morning(tab) }
  match way {
    "just played" => play_to_eight(tab)
    "again" => for control in ["Mornings", "Watch morning 3"] { tab.click(control) }
    "visit" => for control in ["Visits", css("tbody tr:first-child button")] { tab.click(control) }
    else => for control in ["What if?", "Watch the what-if of morning 3"] { tab.click(control) }
  }

  other = open_tab("/")
  tear_out(other, 1)
  expect heading(tab).lower_ascii().ends_with("morning 3.")
    and not tab.is_visible("Watch the morning")
  tear_out(other, 3)
  expect tab.is_visible("Watch the morning") and says_gone(tab, 3)
  expect score(tab) == "3 of 12 were fed on morning 2"
  expect chapter_heading(tab, "Visits") == "76 visits on morning 2"
  expect tab.stored(:local, "journal") == json.encode(book_with([2]))
}

test "a line that's out of date in a tab that slept never shows its torn-out morning" {
  tab = open_book(json.encode(book_of(2)))
  for control in ["Watch the morning", "Pause", "Mornings"] { tab.click(control) }
  tab.store(:local, "journal", json.encode(book_of(1)), is_heard: false)
  tab.click(each("Watch morning 2", "Restore morning 2's garden"))
  expect tab.is_visible("Watch the morning") and heading(tab) == "Morning 4."
  expect tab.stored(:local, "journal") == json.encode(book_with([1, 3]))
}

test "if the tearing can't be saved, the page says so" {
  tab = open_book(json.encode(book_of(2)))
  tab.set_storage_full(true)
  tear_out(tab, 2)
  expect listed(tab) == "1" and tab.is_visible("Your changes couldn't be saved on this device.")
}

test "it all works by keyboard, and the focus stays in the book" {
  set_time_limit(120s)

  // Tearing out the newest brings one that replays to the front, or one that doesn't.
  tab = open_book(json.encode(spoiled(book_of(3), [each(1, 2, 3)])))
  tab.resize(390, 800)
  tab.click("Mornings")
  tab.press_in("Restore morning 3's garden", "tab")
  for refusal in ["enter", "escape"] {
    tab.press("enter")
    expect tab.is_focused("Keep it")
    tab.press(refusal)
    expect tab.is_focused("Tear out morning 3")
  }

  for day in [3, 2, 1] {
    tab.press_in("Tear out morning {day}", "enter")
    for key in ["tab", "enter"] { tab.press(key) }
    expect heading(tab) == "Morning {day}." and tab.count(css(".book :focus")) == 1
  }
}

test "a double click on Tear out only asks, and the last line of a page can be torn out" {
  set_time_limit(120s)
  tab = open_book(json.encode(book_of(26)))
  tab.click("Mornings")
  tab.click("Next page")
  tab.double_click("Tear out morning 1")
  expect tab.is_focused("Keep it")
  tab.click("Tear it out")
  expect tab.count(css(".tear")) == 25 and tab.is_visible("Tear out morning 2")
}

test "mornings are torn out of a year's book, with the comparison open" {
  set_time_limit(120s)
  (filler, last_days) = (book_of(1).entry(1), book_with(List.filled_by(9, i => 357 + i)))
  book = Journal { entries: List.filled(356, filler) + last_days.entries[356..] }
  tab = open_book(json.encode(book))
  tab.click("What if?")
  for day in [362, 365] { tear_out(tab, day) }
  expect compared(tab) == "364 363 361 360 359 358 357" and heading(tab) == "Morning 365."
  expect favorites(tab, "pip")[0] == "0 of 363"
}
