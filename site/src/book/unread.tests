import test_tabs { BrowserTab, css, open_tab, wait }
import ../helpers { heading, open_book, play_to_eight, play_until, skip_morning, time }
import ../rules/samples { old_book }

with test_tabs

const damaged = `{"entries":[{"garden":`

fn has_notice(tab: BrowserTab) -> Bool {
  is_shown = tab.is_visible("Your saved book couldn't be read, so this is a new one.")
  expect tab.is_visible("Download the old book") == is_shown
  is_shown
}

fn offers(tab: BrowserTab, text: Str) -> Bool {
  if not has_notice(tab) { return false }
  earlier = tab.downloads().size
  tab.click("Download the old book")
  file = tab.downloads()[earlier]
  file.name == "visitors-book.txt" and file.body == text.bytes
}

test "a book that can't be read is offered until the new book's first morning is written" {
  tab = open_book(damaged)
  expect heading(tab) == "Morning 1." and offers(tab, damaged)
  wait(1m)
  tab.click("Pile brush")
  expect has_notice(tab)
  tab.reload()
  expect offers(tab, damaged)

  play_until(tab, 719)
  expect offers(tab, damaged)
  tab.click("Play")
  wait(1s)
  expect time(tab) == "8:00" and not has_notice(tab)
  tab.reload()
  expect heading(tab) == "Morning 2." and not has_notice(tab)
  expect tab.stored(:local, "journal.unread") == damaged
}

test "whatever the text, it's downloaded and kept exactly as it is" {
  text = each(
    "",
    " ",
    "null",
    "[]",
    "\u{feff} Pip 🐦\r\n\t<b>\\n\u{0}\n",
    old_book.replace("pip", "pop"),
  )
  tab = open_book(text)
  expect offers(tab, text)
  skip_morning(tab)
  expect not has_notice(tab) and tab.stored(:local, "journal.unread") == text
}

test "a second unreadable book is the one that's offered, and both are kept" {
  tab = open_book(damaged)
  skip_morning(tab)
  tab.store(:local, "journal", "not a book")
  expect not has_notice(tab)
  tab.reload()
  expect offers(tab, "not a book")
  skip_morning(tab)
  expect tab.stored(:local, "journal.unread") == damaged
  expect tab.stored(:local, "journal.unread.2") == "not a book"
}

test "the old book is still offered while there's no room to save the new one" {
  tab = open_book(damaged)
  tab.set_storage_full(true)
  skip_morning(tab)
  expect heading(tab) == "Morning 2." and offers(tab, damaged)
  expect tab.stored(:local, "journal") == damaged
  tab.set_storage_full(false)
  skip_morning(tab)
  expect heading(tab) == "Morning 3." and not has_notice(tab)
  expect tab.stored(:local, "journal.unread") == damaged
}

test "the notice goes from every tab when one of them writes the first morning" {
  (tab, other) = (open_book(damaged), open_tab("/"))
  if each(false, true) { tab.click("Watch the morning") }
  expect has_notice(tab) and has_notice(other)
  skip_morning(other)
  expect not has_notice(tab) and not has_notice(other)
}

test "a tab with no book yet has the notice just while an unreadable one is saved" {
  tab = open_tab("/")
  expect not has_notice(tab)
  for text in [damaged, "not a book"] {
    tab.store(:local, "journal", text)
    expect offers(tab, text)
  }

  tab.store(:local, "journal", none)
  expect not has_notice(tab)
}

test "a tab that slept through the write has the notice before it saves over the old book" {
  tab = open_tab("/")
  tab.store(:local, "journal", damaged, is_heard: false)
  tab.click("Watch the morning")
  expect offers(tab, damaged)
}

test "a tab that has a good book goes on with it, with no notice" {
  tab = open_tab("/")
  skip_morning(tab)
  tab.store(:local, "journal", "not a book")
  expect heading(tab) == "Morning 2." and not has_notice(tab)
  play_to_eight(tab)
  tab.reload()
  expect heading(tab) == "Morning 3." and not has_notice(tab)
  expect tab.stored(:local, "journal.unread") == "not a book"
}

test "a book that can be read gets no notice, even if it's blank or no longer replays" {
  changed = old_book.replace(`"visits":9,"seeds":102`, `"visits":8,"seeds":102`)
  expect not has_notice(open_book(each(old_book, changed, `{"entries":[]}`, `{}`)))
}

test "an unreadable garden gets no notice" {
  tab = open_tab("/")
  tab.click("Hang a feeder")
  skip_morning(tab)
  tab.store(:local, "garden", "not a garden")
  tab.reload()
  expect heading(tab) == "Morning 2." and not has_notice(tab)
  expect tab.texts(css(".tape")) == ["5.2 m to cover", "8.2 m to cover"]
}

test "a book whose mornings are under another name isn't taken for a blank one" {
  text = old_book.replace("entries", "entrees")
  tab = open_book(text)
  expect offers(tab, text)
  skip_morning(tab)
  expect tab.stored(:local, "journal.unread") == text
}

test "a damaged book keeps its morning or is offered" (at: u16, lost: u8, added: Text) {
  start = Int(at) % old_book.size
  end = min(start + lost, old_book.size)
  text = "{old_book[..start]}{added}{old_book[end..]}"
  tab = open_book(text)
  expect if has_notice(tab) { offers(tab, text) } else { heading(tab) == "Morning 2." }
}
