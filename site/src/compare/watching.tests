// Watching a what-if, and what's left afterwards.
import test_tabs { BrowserTab, css, open_tab, wait }
import ../helpers {
  fill_hopper, heading, open_comparison, paused_at, play_to_eight, score, skip_morning, time, total,
}
import ../rules/birds { Bird }
import ../rules/entry { Entry }
import ../rules/garden { Garden }
import ../rules/journal { Journal }
import ../rules/morning { Morning }
import ../rules/samples { book_of, first_garden_with, kind_garden, spoiled }

with test_tabs

fn pause_what_if(tab: BrowserTab, day: Int, tick: Int) {
  tab.click("Watch the what-if of morning {day}")
  tab.click("Pause")
  expect time(tab) == "7:00"
  tab.type("Time", "{tick}")
}

fn book_pages(tab: BrowserTab) -> List<Text> {
  ["Favorites", "Visits", "Near meetings", "Mornings"].flat_map(chapter => {
    tab.click(chapter)
    tab.texts(css(".book"))
  })
}

// Each regular's share and advice.
fn regulars(tab: BrowserTab) -> List<Text> {
  tab.texts(css(".share")) + Bird.all.flat_map(bird => {
    tab.click(bird.label)
    tab.texts(css(".advice"))
  })
}

test "the hawk's morning is watched with peanuts, and leaves everything as it was" {
  set_time_limit(120s)
  tab = open_comparison(book_of(8), Garden.first())
  fill_hopper(tab, "Peanuts")
  (saved, pages, before) = (tab.stored(:local, "journal"), book_pages(tab), regulars(tab))
  expect tab.count(css(".what-if")) == 0
  tab.press_in("Tray B", "enter")
  pause_what_if(tab, 5, 120)
  expect tab.texts(css(".forecast"))
    == ["What if: morning 5. Hard frost, -6 °C. Birds need 10% more. A hawk is about."]
  expect tab.count(css(".window.what-if")) == 1 and tab.count(css(".doing")) == 1
  expect tab.count(css(".comparison, .total")) == 0 and tab.is_visible("Back to arranging")
  expect book_pages(tab) == pages
  tab.click("Visits")
  expect tab.is_visible("71 visits on morning 8")

  tab.type("Time", "239")
  expect tab.count(css(".hawk")) == 0
  tab.type("Time", "240")
  expect tab.count(css(".hawk")) == 1 and time(tab) == "7:20"
  expect tab.texts(css(".news li"))[0] == "7:17 Rufus saw Spangle and turned back"

  tab.click("Skip to 8:00")
  expect heading(tab) == "What if: morning 5." and score(tab) == "4 of 12 have had breakfast"
  expect tab.texts(css(".against-real p"))
    == ["4 fed, against 1 on the real morning 5.", "Gained: Spangle, Rufus, Mabel"]
  expect tab.texts(css(".hungry p"))[0]
    == "Pip, Quiff, Hazel. Hopper A was 5.2 m from cover. Pile some brush right beside it."
  expect tab.is_focused("Back to arranging") and not tab.is_visible("Arrange for tomorrow")
  expect book_pages(tab) == pages

  tab.click("Back to arranging")
  expect heading(tab) == "Morning 9." and score(tab) == "4 of 12 were fed on morning 8"
  expect tab.texts(css("#share-bishop")) == ["✓ fed"] and regulars(tab) == before
  expect total(tab) == "29 of 84 breakfasts with this garden. The book has 16."
  tab.click("Undo")
  expect total(tab) == "16 of 84 breakfasts with this garden. The book has 16."
  expect tab.stored(:local, "journal") == saved and book_pages(tab) == pages
}

test "however a what-if is left, nothing is saved and the next morning is the same" {
  set_time_limit(120s)
  tab = open_comparison(book_of(8), first_garden_with(:peanuts))
  (saved, keys) = (tab.stored(:local, "journal"), tab.stored_keys(:local))
  pause_what_if(tab, 8, each(192, 720))
  expect tab.screen().contains("What if")
  match each("back", "visit", "meeting", "morning", "reload", "restore") {
    "back" => tab.click("Back to arranging")
    "visit" => watch_in_book(tab, "Visits", css(".book tbody tr:first-child button"), 8)
    "meeting" => watch_in_book(tab, "Near meetings", css(".book tbody tr:first-child button"), 8)
    "morning" => watch_in_book(tab, "Mornings", "Watch morning 3", 3)
    "reload" => tab.reload()
    else => {
      tab.click("Mornings")
      tab.click("Restore morning 1's garden")
      expect total(tab) == "16 of 84 breakfasts with this garden. The book has 16."
    }
  }

  expect heading(tab) == "Morning 9." and tab.is_visible("Watch the morning")
  expect tab.stored(:local, "journal") == saved and tab.stored_keys(:local) == keys
}

// Sees that the control shows that real morning, and then goes back to arranging.
fn watch_in_book(tab: BrowserTab, chapter: Str, control: Str, day: Int) {
  tab.click(chapter)
  tab.click(control)
  expect heading(tab) == "Morning {day}." and tab.is_visible("Pause")
  expect tab.texts(css(".stock"))[0].starts_with("Sunflower")
  expect not tab.screen().contains("What if") and tab.count(css(".what-if")) == 0
  tab.click("Arrange for tomorrow")
}

test "a what-if wins no ribbon, and leaves them all for real mornings to win" {
  set_time_limit(120s)
  tab = open_comparison(book_of(8), kind_garden())
  expect total(tab) == "84 of 84 breakfasts with this garden. The book has 16."
  for day in [5, 7] {
    pause_what_if(tab, day, 720)
    tab.click("Mornings")
    expect tab.is_visible("Everyone had breakfast") and tab.count(css(".won")) == 0
    tab.click("Back to arranging")
  }

  tab.click("Favorites")
  expect tab.texts(css(".profile.pip dd"))[0] == "0 of 8"
  play_to_eight(tab)
  expect tab.texts(css(".won b")) == ["The smallest regular", "Full house"]
}

test "a what-if isn't given the ribbons that its real morning won" {
  tab = open_comparison(Journal { entries: [Entry(Morning(kind_garden(), 1))] }, kind_garden())
  pause_what_if(tab, 1, 720)
  expect tab.is_visible("Nobody gains or loses.") and tab.count(css("aside .won")) == 0
  tab.click("Mornings")
  tab.click("Watch morning 1")
  tab.type("Time", "720")
  expect tab.count(css("aside .won")) == 2
}

test "a what-if goes on with its own garden while another tab plays and rearranges" {
  tab = open_comparison(book_of(1), first_garden_with(:peanuts))
  tab.set_frame_rate(4)
  pause_what_if(tab, 1, 192)
  other = open_tab("/")
  skip_morning(other)
  fill_hopper(other, "Nyjer")
  saved = other.stored(:local, "journal")
  expect heading(tab) == "What if: morning 1." and time(tab) == "7:16"
  tab.click("Visits")
  expect tab.texts(css(".book h3"))[0].ends_with("visits on morning 2")

  tab.click("10×")
  tab.click("Play")
  wait(10s)
  expect time(tab) == "8:00" and score(tab) == "6 of 12 have had breakfast"
  expect not tab.screen().contains("Another tab") and tab.stored(:local, "journal") == saved

  other.click("Undo")
  tab.click("Back to arranging")
  expect heading(tab) == "Morning 3."
  expect total(tab) == "11 of 24 breakfasts with this garden. The book has 8."
}

test "a morning that no longer replays has no Watch, though the ones before it do" {
  notice = "Morning 2 no longer plays out as it was written, so the book only has its totals."
  tab = open_comparison(spoiled(book_of(2), [2]), first_garden_with(:peanuts))
  expect tab.count(css(".trials td button")) == 1
  pause_what_if(tab, 1, 720)
  tab.click("Visits")
  expect score(tab) == "6 of 12 have had breakfast" and tab.texts(css(".blank")) == [notice]

  // Watch in the book still ends the what-if, and then says what it usually does.
  tab.click("Mornings")
  tab.click("Watch morning 2")
  expect heading(tab) == "Morning 3." and tab.has_text(css(".toast"), notice)
}

test "with its own garden, a what-if shows just what the real morning did" {
  tick = each(30, 400, 719)
  seen = css(".bird, .news li, .doing, .stock, .reading, .share")
  tab = paused_at(tick)
  real = (tab.texts(seen), tab.attribute(css(".bird.admiral"), "transform"))
  tab.click("Skip to 8:00")
  tab.click("Arrange for tomorrow")
  tab.click("What if?")
  pause_what_if(tab, 1, tick)
  expect (tab.texts(seen), tab.attribute(css(".bird.admiral"), "transform")) == real
}
