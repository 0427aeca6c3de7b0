import test_tabs { BrowserTab, css, open_tab }
import ../helpers { fill_hopper, open_comparison, rows, skip_morning, tear_out, total }
import ../rules/entry { Entry }
import ../rules/garden { Garden }
import ../rules/journal { Journal }
import ../rules/morning { Morning }
import ../rules/samples { book_of, first_garden_with, spoiled }

with test_tabs

fn lines(tab: BrowserTab) -> List<Text> { rows(tab, "trials", 4) }

const one_morning = "3 of 12 breakfasts with this garden. The book has 3."

test "one morning is compared, through a change of seed and Undo" {
  tab = open_tab("/")
  expect tab.is_disabled("What if?")
  skip_morning(tab)
  expect total(tab) == "" and lines(tab) == []
  tab.click("What if?")
  expect lines(tab) == ["1 | Mild | 3 → 3 | Nobody gains or loses."] and total(tab) == one_morning

  fill_hopper(tab, "Peanuts")
  expect lines(tab) == ["1 | Mild | 3 → 6 +3 | Gained: Spangle, Rufus, Domino, Topsy Lost: Bishop"]
  expect total(tab) == "6 of 12 breakfasts with this garden. The book has 3."
  tab.click("Undo")
  expect total(tab) == one_morning
}

test "the last seven of eight mornings are compared, line by line and bird by bird" {
  set_time_limit(120s)
  tab = open_tab("/")
  for _ in 0..8 { skip_morning(tab) }
  fill_hopper(tab, "Peanuts")
  tab.click("What if?")
  expect lines(tab) == [
    "8 | Mild | 4 → 5 +1 | Gained: Rufus, Topsy Lost: Bishop",
    "7 | Bitter cold | 0 → 3 +3 | Gained: Admiral, Spangle, Rufus",
    "6 | Snow | 3 → 4 +1 | Gained: Spangle, Rufus Lost: Bishop",
    "5 | Hard frost, hawk | 1 → 4 +3 | Gained: Spangle, Rufus, Mabel",
    "4 | Snow | 2 → 4 +2 | Gained: Spangle, Rufus",
    "3 | Hard frost | 3 → 4 +1 | Gained: Spangle, Rufus Lost: Bishop",
    "2 | Mild | 3 → 5 +2 | Gained: Spangle, Rufus, Topsy Lost: Bishop",
  ]

  expect total(tab) == "29 of 84 breakfasts with this garden. The book has 16."
  expect tab.texts(css(".total .gain")) == ["+13"]
  regulars = rows(tab, "birds", 3)
  expect regulars.size == 12
  expect regulars[2] == "Rufus | 0 → 7 +7 | 67% → 100% +33"
  expect regulars[4] == "Bishop | 4 → 0 −4 | 89% → 50% −39"
  expect regulars[11] == "Pip | 0 → 0 | 1% → 9% +8"

  tab.click("Hulled hearts")
  expect total(tab) == "17 of 84 breakfasts with this garden. The book has 16."
}

test "a morning that no longer replays keeps its line, and counts for nothing" {
  tab = open_comparison(spoiled(book_of(3), [2]), first_garden_with(:peanuts))
  lost = "2 | Mild |  | Morning 2 no longer plays out as it was written, so the book only has its totals."
  expect lines(tab)[1] == lost
  expect total(tab) == "10 of 24 breakfasts with this garden. The book has 6."

  for feeder in ["Tray B", "Hopper A"] { tab.press_in(feeder, "delete") }
  expect total(tab) == "0 of 24 breakfasts with this garden. The book has 6."
  expect lines(tab) == [
    "3 | Hard frost | 3 → 0 −3 | Lost: Admiral, Mabel, Bishop",
    lost,
    "1 | Mild | 3 → 0 −3 | Lost: Admiral, Mabel, Bishop",
  ]
}

test "if no morning can be compared, a sentence takes the place of the figures" {
  tab = open_comparison(spoiled(book_of(8), [2, 3, 4, 5, 6, 7, 8]), Garden.first())
  expect total(tab) == "None of these mornings can be compared."
  expect lines(tab).size == 7 and tab.count(css(".figure")) == 0
}

test "it follows Restore, and another tab's garden and mornings" {
  tab = open_comparison(book_of(1), first_garden_with(:peanuts))
  tab.click("Mornings")
  tab.click("Restore morning 1's garden")
  expect total(tab) == one_morning

  other = open_tab("/")
  fill_hopper(other, "Peanuts")
  expect total(tab) == "6 of 12 breakfasts with this garden. The book has 3."
  skip_morning(other)
  expect total(tab) == "11 of 24 breakfasts with this garden. The book has 8."
  for day in [2, 1] { tear_out(other, day) }
  expect tab.is_disabled("What if?") and total(tab) == "" and lines(tab) == []
}

test "a drag is only tried once the piece is put down" {
  tab = open_comparison(book_of(1), Garden.first())
  before = rows(tab, "birds", 3)
  tab.point_at(css(".handles"), 410.0, 360.0)
  tab.pointer_down()
  tab.point_at(css(".handles"), 250.0, 280.0)
  expect tab.texts(css(".tape"))[0] == "2.4 m to cover" and rows(tab, "birds", 3) == before
  tab.pointer_up()
  expect rows(tab, "birds", 3) != before
}

test "it's hidden while a morning is watched, and open until it's closed or the page is reloaded" {
  tab = open_comparison(book_of(1), Garden.first())
  tab.click("Watch the morning")
  expect total(tab) == "" and lines(tab) == [] and not tab.is_visible("What if?")
  tab.click("Skip to 8:00")
  tab.click("Arrange for tomorrow")
  expect lines(tab).size == 2 and tab.attribute("What if?", "aria-expanded") == "true"
  if each(true, false) { tab.click("What if?") } else { tab.reload() }
  expect total(tab) == "" and lines(tab) == []
  expect tab.attribute("What if?", "aria-expanded") == "false"
}

test "a year's book is compared on its last week" {
  set_time_limit(120s)
  filler = Entry(Morning(Garden {}, 1))
  week = List.filled_by(7, i => Entry(Morning(Garden.first(), 359 + i)))
  book = Journal { entries: (List.filled(358, filler) + week).map(entry => some(entry)) }

  tab = open_comparison(book, Garden.first())
  fed = 84 - week.sum(entry => entry.hungry().size)
  expect rows(tab, "trials", 1) == ["365", "364", "363", "362", "361", "360", "359"]
  expect total(tab) == "{fed} of 84 breakfasts with this garden. The book has {fed}."
  expect tab.count(css(".gain, .loss")) == 0
}
