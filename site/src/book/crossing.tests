// Two windows that change the book before either has heard from the other.
import json
import test_tabs { BrowserTab, css, open_blank_tab, wait }
import ../helpers { ask_about, heading, listed, skip_morning, tear_out }
import ../rules/journal { Journal }
import ../rules/samples { book_of, book_with }

with test_tabs

// A browser gives each window its own copy of the storage, and passes writes on a little later.
// Here each window is in a browser of its own, so that the test can say when.
type Windows { tabs: List<BrowserTab>, agreed: Map<Text, Text> }

fn Windows.new(book: Journal) -> Windows {
  saved = json.encode(book)
  tabs = ["left", "right"].map(name => open_blank_tab(browser: name))
  for tab in tabs {
    tab.store(:local, "journal", saved)
    tab.visit("/")
  }

  Windows { tabs, agreed: storage_of(tabs[0]) }
}

fn storage_of(tab: BrowserTab) -> Map<Text, Text> {
  Map.of(tab.stored_keys(:local), key => (key, tab.stored(:local, key) else panic("it's listed")))
}

// The keys that differ. The book's comes last, as the page writes it.
fn differences(one: Map<Text, Text>, other: Map<Text, Text>) -> List<Text> {
  keys = one.keys() + other.keys().filter(key => not one.has(key))
  keys.filter(key => one.get(key) != other.get(key)).sorted_by(key => key == "journal")
}

// Passes on all that has been written. Where both wrote a key, the window `last` has its way.
fn Windows.exchange(edit self, last: Int) {
  before = copy @agreed
  for tab in [@tabs[1 - last], @tabs[last]] {
    own = storage_of(tab)
    for key in differences(before, own) {
      if own.get(key) is some(text) { @agreed[key] = text } else { _ = @agreed.swap_remove(key) }
    }
  }

  for tab in @tabs {
    for key in differences(storage_of(tab), @agreed) { tab.store(:local, key, @agreed.get(key)) }
  }
}

fn Windows.let_pass(edit self, seconds: Int, last: Int) {
  for _ in 0..seconds {
    @exchange(last)
    wait(1s)
  }

  @exchange(last)
}

test "a morning that's torn out as another window reaches 8:00 goes, and the new one stays" {
  set_time_limit(120s)
  var windows = Windows(book_of(8))
  (tearer, watcher) = (windows.tabs[0], windows.tabs[1])
  ask_about(tearer, 6)
  watcher.click("Watch the morning")
  tearer.click("Tear it out")
  watcher.click("Skip to 8:00")
  windows.let_pass(2, each(0, 1))

  expect heading(watcher) == "Morning 9." and heading(tearer) == "Morning 10."
  for tab in windows.tabs {
    expect listed(tab) == "9 8 7 5 4 3 2 1" and tab.count(css(".toast")) == 0
    expect tab.stored(:local, "journal") == json.encode(book_with([1, 2, 3, 4, 5, 7, 8, 9]))
    tab.reload()
    expect listed(tab) == "9 8 7 5 4 3 2 1" and heading(tab) == "Morning 10."
  }
}

// A morning to tear out is picked by counting back from the newest.
type Deed = play | tear(back: u8) | nothing

// A reload before anything is heard is as bad as closing the window and opening another.
type Sequel = carry_on | reload_unheard | short_pause | long_pause

data Round { left: Deed, right: Deed, is_right_last: Bool, sequel: Sequel }
type Rounds = List<Round> where 1 <= it.size <= 4

fn days_listed(days: [Size]) -> Text { days.reversed().map(day => "{day}").join(" ") }

test "whatever two windows do at once, the book has all that was written and not torn out" (
  rounds: Rounds,
) {
  set_time_limit(300s)
  var windows = Windows(book_of(2)), days: List<Size> = [1, 2]
  for round in rounds {
    var written = Set<Size>(), torn = Set<Size>()
    for (tab, deed) in [(windows.tabs[0], round.left), (windows.tabs[1], round.right)] {
      match deed {
        :play => {
          skip_morning(tab)
          written.add((days.last() else 0) + 1)
        }
        :tear(back) if not days.is_empty() => {
          day = days[days.size - 1 - back % days.size]
          tear_out(tab, day)
          torn.add(day)
        }
        else => {}
      }
    }

    days.retain(day => not torn.has(day))
    for day in written { days.push(day) }

    last = if round.is_right_last { 1 } else { 0 }
    match round.sequel {
      :carry_on => {}
      :reload_unheard => for tab in windows.tabs { tab.reload() }
      :short_pause => windows.let_pass(2, last)
      :long_pause => windows.let_pass(30, last)
    }

    windows.exchange(last)
    for tab in windows.tabs {
      expect listed(tab) == days_listed(days) and tab.count(css(".toast")) == 0
      expect heading(tab) == "Morning {(days.last() else 0) + 1}."
    }
  }

  // In the end the saved book says it all, and nothing else is left behind.
  windows.let_pass(30, 0)
  expect windows.agreed.keys() == ["journal"]
  expect json.decode<Journal>(windows.agreed.get("journal") else "").days() == days
}
