// Slips, which keep both changes when two windows change the book before either has heard from the
// other.
import json
import random
import test_tabs { BrowserTab, css, open_blank_tab, open_tab, wait }
import ../helpers {
  ask_about, fill_hopper, heading, listed, play_to_eight, score, skip_morning, tear_out,
}
import ../rules/entry { Entry }
import ../rules/journal { Journal }
import ../rules/morning { Morning }
import ../rules/samples { book_of, book_with, first_garden_with }
import ../rules/seeds { Seed }

with test_tabs

// A browser gives each window its own copy of the storage, and passes writes on a little later.
// Here each window is in a browser of its own, so that the test can say when.
type Windows { tabs: List<BrowserTab>, agreed: Map<Text, Text> }

fn Windows.new(book: Journal) -> Windows {
  saved = json.encode(book)
  tabs = ["left", "right"].map(name => open_blank_tab(browser: name))
  for tab in tabs {
    tab.store(:local, "journal", saved)
    tab.visit("/")
  }

  Windows { tabs, agreed: storage_of(tabs[0]) }
}

fn storage_of(tab: BrowserTab) -> Map<Text, Text> {
  Map.of(tab.stored_keys(:local), key => (key, tab.stored(:local, key) else panic("it's listed")))
}

// The keys that differ. The book's comes last, as the page writes it.
fn differences(one: Map<Text, Text>, other: Map<Text, Text>) -> List<Text> {
  keys = one.keys() + other.keys().filter(key => not one.has(key))
  keys.filter(key => one.get(key) != other.get(key)).sorted_by(key => key == "journal")
}

// Passes on all that has been written. Where both wrote a key, the window `last` has its way.
fn Windows.exchange(edit self, last: Int) {
  before = copy @agreed
  for tab in [@tabs[1 - last], @tabs[last]] {
    own = storage_of(tab)
    for key in differences(before, own) {
      if own.get(key) is some(text) { @agreed[key] = text } else { _ = @agreed.swap_remove(key) }
    }
  }

  for tab in @tabs {
    for key in differences(storage_of(tab), @agreed) { tab.store(:local, key, @agreed.get(key)) }
  }
}

// Whatever the windows save by themselves in that time crosses too.
fn Windows.let_pass(edit self, time: Duration, last: Int) {
  for _ in 0..2 {
    @exchange(last)
    wait(time / 2)
  }

  @exchange(last)
}

test "a morning that's torn out as another window reaches 8:00 goes, and the new one stays" {
  set_time_limit(120s)
  var windows = Windows(book_of(8))
  (tearer, watcher) = (windows.tabs[0], windows.tabs[1])
  ask_about(tearer, 6)
  watcher.click("Watch the morning")
  tearer.click("Tear it out")
  watcher.click("Skip to 8:00")
  windows.let_pass(2s, each(0, 1))

  expect heading(watcher) == "Morning 9." and heading(tearer) == "Morning 10."
  for tab in windows.tabs {
    expect listed(tab) == "9 8 7 5 4 3 2 1" and tab.count(css(".toast")) == 0
    expect tab.stored(:local, "journal") == json.encode(book_with([1, 2, 3, 4, 5, 7, 8, 9]))
    tab.reload()
    expect listed(tab) == "9 8 7 5 4 3 2 1" and heading(tab) == "Morning 10."
  }
}

type Deed = play | tear | nothing

// A reload before anything is heard is as bad as closing the window and opening another.
type Sequel = carry_on | reload_unheard | short_pause | long_pause

fn days_listed(days: [Size]) -> Text { days.reversed().map(day => "{day}").join(" ") }

test "whatever two windows do at once, the book has all that was written and not torn out" {
  set_time_limit(300s)
  var rng = random.new(each(0..8))
  var windows = Windows(book_of(2)), days: List<Size> = [1, 2]
  for _ in 0..8 {
    var written = Set<Size>(), torn = Set<Size>()
    for tab in windows.tabs {
      match Deed.all[rng.below(Deed.all.size)] {
        :play => {
          skip_morning(tab)
          written.add((days.last() else 0) + 1)
        }
        :tear if not days.is_empty() => {
          day = days[rng.below(days.size)]
          tear_out(tab, day)
          torn.add(day)
        }
        else => {}
      }
    }

    days.retain(day => not torn.has(day))
    for day in written { days.push(day) }

    last = rng.below(2)
    match Sequel.all[rng.below(Sequel.all.size)] {
      :carry_on => {}
      :reload_unheard => for tab in windows.tabs { tab.reload() }
      :short_pause => windows.let_pass(2s, last)
      :long_pause => windows.let_pass(30s, last)
    }

    windows.exchange(last)
    for tab in windows.tabs {
      expect listed(tab) == days_listed(days) and tab.count(css(".toast")) == 0
      expect heading(tab) == "Morning {(days.last() else 0) + 1}."
    }
  }

  // In the end the saved book says it all, and nothing else is left behind.
  windows.let_pass(30s, 0)
  expect windows.agreed.keys() == ["journal"]
  expect json.decode<Journal>(windows.agreed.get("journal") else "").days() == days
}

test "of two windows that finish one day at once, the first is kept and the second is told" {
  set_time_limit(120s)
  var windows = Windows(book_of(1))
  (first, second) = (windows.tabs[0], windows.tabs[1])
  fill_hopper(second, "Peanuts")
  for tab in windows.tabs {
    play_to_eight(tab)
    wait(20ms)
  }

  if each(false, true) { second.click("Arrange for tomorrow") }
  windows.let_pass(2s, each(0, 1))
  expect windows.agreed.get("journal") == json.encode(book_of(2))
  expect first.count(css(".toast")) == 0 and second.count(css(".toast")) == 1
  expect second.is_visible("Another tab has already written morning 2 in the book.")
}

test "the second window goes on watching its morning, and can still have it torn out if it's kept" {
  set_time_limit(120s)
  var windows = Windows(book_of(1))
  (first, second) = (windows.tabs[0], windows.tabs[1])
  fill_hopper(second, "Peanuts")
  skip_morning(first)
  wait(20ms)
  play_to_eight(second)
  windows.let_pass(each(2s, 30s), 0)
  expect heading(second) == "Morning 2." and score(second) == "5 of 12 have had breakfast"

  second.click("Arrange for tomorrow")
  tear_out(second, 2)
  play_to_eight(second)
  windows.exchange(1)
  tear_out(first, 2)
  windows.exchange(0)
  expect second.is_visible("Morning 2 was torn out in another tab.")
  expect second.is_visible("Watch the morning")
}

test "a day that's torn out and played again keeps its new morning, though a save comes late" {
  set_time_limit(120s)
  var windows = Windows(book_of(2))
  (player, other) = (windows.tabs[0], windows.tabs[1])
  seed = each(Seed.sunflower, Seed.peanuts)
  tear_out(player, 2)
  fill_hopper(player, seed.label)
  skip_morning(player)
  tear_out(other, 1)
  windows.let_pass(2s, each(0, 1))
  book = Journal { entries: [none, Entry(Morning(first_garden_with(seed), 2))] }
  expect windows.agreed.get("journal") == json.encode(book)
  expect windows.tabs.all(tab => tab.count(css(".toast")) == 0)
}

test "both changes stand though both windows close at once, and the page is opened the next day" {
  var windows = Windows(book_of(2))
  tear_out(windows.tabs[0], 1)
  skip_morning(windows.tabs[1])
  windows.exchange(each(0, 1))
  for tab in windows.tabs { tab.close() }
  wait(24h)
  tab = open_tab("/", browser: "left")
  expect listed(tab) == "3 2" and tab.count(css(".toast")) == 0
  wait(2s)
  expect tab.stored(:local, "journal") == json.encode(book_with([2, 3]))
}

test "with no room for a slip, the one before it doesn't undo the change" {
  tab = open_tab("/")
  skip_morning(tab)
  tab.set_storage_full(true)
  tear_out(tab, 1)
  wait(2s)
  expect heading(tab) == "Morning 1."
}

test "the last changes to a book that can't be read aren't put in the new one" {
  tab = open_tab("/")
  for _ in 0..2 { skip_morning(tab) }
  tab.store(:local, "journal", "not a book")
  tab.reload()
  skip_morning(tab)
  expect listed(tab) == "1" and tab.stored(:local, "journal.unread") == "not a book"
}

// A slip that tears out morning 6, exactly as the first release to have slips saved it.
const old_slip: Str = embed "old_slip.json"

test "a slip that was left behind is applied on arrival, saved in the book, and thrown away" {
  tab = open_blank_tab()
  tab.store(:local, "journal", json.encode(book_of(8)))
  tab.store(:local, "journal.slip.1799400000000.a", old_slip)
  tab.visit("/")
  expect listed(tab) == "8 7 5 4 3 2 1" and tab.count(css(".toast, .unread-book")) == 0
  wait(15s)
  expect tab.stored_keys(:local) == ["journal"]
  tab.reload()
  expect listed(tab) == "8 7 5 4 3 2 1" and heading(tab) == "Morning 9."
}
