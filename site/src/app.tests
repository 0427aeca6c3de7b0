import json
import test_tabs { becomes_true, css, open_tab }
import ./helpers {
  heading, notes_show_their_end, open_book, open_comparison, open_with, play_to_eight, play_until,
  score, skip_morning, total,
}
import ./rules/samples { book_of, kind_garden, old_book, spoiled }

with test_tabs

test "the example in README.md runs as shown" {
  tab = open_tab("/")
  play_to_eight(tab)
  expect score(tab) == "3 of 12 have had breakfast"
  expect tab.texts(css(".verdict, .hungry p"))[..2]
    == ["Pip went hungry", "Pip. Hopper A was 5.2 m from cover. Pile some brush right beside it."]

  for control in ["Arrange for tomorrow", "Hopper A", "Peanuts", "What if?"] { tab.click(control) }
  expect total(tab) == "6 of 12 breakfasts with this garden. The book has 3."
  expect tab.texts(css(".changes p")) == ["Gained: Spangle, Rufus, Domino, Topsy", "Lost: Bishop"]

  play_to_eight(tab)
  expect heading(tab) == "Morning 2." and score(tab) == "5 of 12 have had breakfast"
  expect tab.texts(css(".verdict")) == ["Pip went hungry"]
}

test "the first garden has two feeders and no brush" {
  tab = open_tab("/")
  expect (tab.count(css(".feeder")), tab.count(css(".brush-pile"))) == (2, 0)
}

test "choosing a regular shows its rank, and how long its beak takes over each seed" {
  tab = open_tab("/")
  tab.click("Hazel")
  expect tab.texts(css(".nameplate p")) == ["Cardinal, 42 g", "Timid, rank 6 of 12"]
  expect tab.texts(css(".handling li")) == [
    "Sunflower 15 s", "Hulled hearts 10 s", "Safflower 10 s", "Peanuts 1 min", "Millet 15 s",
    "Nyjer can't",
  ]
}

test "sunflower is worth a third as much to Pip as the best food is to anyone" {
  tab = open_tab("/")
  expect tab.attribute(css(".handling li:first-child .meter span"), "style") == "width: 33%;"
}

test "whatever the notes hold, the keyboard can scroll to their end on a small laptop" {
  set_time_limit(120s)
  tab = open_with(kind_garden())
  tab.resize(1000, 500)
  match each("welcome", "editor", "mind", "verdict") {
    "editor" => {
      tab.press_in("Tray A", "enter")
      tab.click("Hulled hearts")
    }
    "mind" => play_until(tab, 400)
    "verdict" => play_to_eight(tab)
    else => {}
  }

  expect not notes_show_their_end(tab)
  tab.press_in("Admiral", "shift+tab")
  tab.press("end")
  expect becomes_true(5s, () => notes_show_their_end(tab))
}

test "a bird in the spruce can be chosen before the morning starts" {
  tab = open_tab("/")
  tab.point_at(css(".handles"), 104.0, 54.0)
  tab.pointer_down()
  tab.pointer_up()
  expect tab.texts(css(".nameplate h2")) == ["Admiral"]
}

test "a double click on Arrange for tomorrow doesn't press the button that replaces it" {
  tab = open_tab("/")
  tab.click("Pile brush")
  play_to_eight(tab)
  tab.resize(each(1280, 390), 800)
  tab.double_click("Arrange for tomorrow")
  expect tab.count(css(".brush-pile")) == 1
}

test "the page survives someone pressing things at random" {
  set_time_limit(120s)
  tab = open_tab("/")
  tab.set_frame_rate(4)
  tab.run_random_steps(80)
}

test "the page survives someone pressing things at random, from the middle of a what-if" {
  set_time_limit(120s)
  tab = open_comparison(book_of(2), kind_garden())
  tab.set_frame_rate(4)
  tab.click("Watch the what-if of morning 1")
  tab.run_random_steps(60)
}

test "on arrival Space scrolls and Enter does nothing, but after watching Space starts a morning" {
  set_time_limit(120s)
  tab = open_book(json.encode(book_of(8)))
  top = tab.bounding_box(css("h1")).y
  tab.press("space")
  expect becomes_true(5s, () => tab.bounding_box(css("h1")).y < top)
  expect not tab.is_visible("Pause")
  tab.reload()
  tab.press("enter")
  expect not tab.is_visible("Pause")

  skip_morning(tab)
  tab.press("space")
  expect tab.is_visible("Pause") and heading(tab) == "Morning 10."
}

test "whatever is saved, nothing has the focus on arrival, and Watch has it after any watching" {
  set_time_limit(120s)
  saved = each(
    json.encode(book_of(0)),
    json.encode(book_of(2)),
    json.encode(spoiled(book_of(2), [2])),
    old_book,
    "not a book",
  )
  tab = open_book(saved)
  expect tab.count(css(":focus")) == 0

  // Only a book with a morning has a what-if.
  what_if: List<Text> = ["What if?", "Watch the what-if of morning 1", "Back to arranging"]
  morning: List<Text> = ["Watch the morning", "Skip to 8:00", "Arrange for tomorrow"]
  for controls in [what_if, morning] {
    if tab.is_disabled(controls[0]) { continue }
    for control in controls { tab.click(control) }
    expect tab.is_focused("Watch the morning")
    tab.reload()
    expect tab.count(css(":focus")) == 0
  }

  skip_morning(open_tab("/"))
  expect tab.count(css(":focus")) == 0
}
