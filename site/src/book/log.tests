import test_tabs { BrowserTab, css, open_tab, wait }
import ../helpers { open_with, paused_at, rows, skip_morning, time }
import ../rules/garden { Garden }
import ../rules/meetings
import ../rules/samples { feeder }

with test_tabs

fn rows_of_all_pages(tab: BrowserTab, columns: Int) -> List<Text> {
  // The only other cell in a row is the one for Watch.
  expect tab.count(css(".book td")) == (columns + 1) * tab.count(css(".book tbody tr"))

  var all = rows(tab, "book", columns)
  while tab.is_visible("Next page") and tab.is_enabled("Next page") {
    tab.click("Next page")
    all += rows(tab, "book", columns)
  }

  all.sorted()
}

test "the tables have a row for each visit and near meeting, and no other" {
  layout = Garden { feeders: [feeder(50, 20, :tray, :hearts), feeder(100, 20, :tube, :nyjer)] }
  places = ["Tray A, hulled hearts", "Tube B, nyjer"]
  played = Morning(layout, 5)
  visits = played.station.visits

  // There's more than a page of them, and some are long.
  expect visits.size > 25 and visits.any(it => it.seeds > 20)

  visit_rows = visits.map(it => {
    "{time_of_day(it.from)} | {it.bird.label} | {places[it.perch.feeder]} | "
      + "{length_of_time(it.to - it.from)} | {it.seeds} | {ending_text(it.ending)}"
  })

  meeting_rows = meetings.during(played).map(it => {
    "{time_of_day(it.tick)} | {it.bird.label} | {places[it.feeder]} | {it.story()}"
  })

  tab = open_with(layout)
  for _ in 0..5 { skip_morning(tab) }
  tab.click("Visits")
  expect rows_of_all_pages(tab, 6) == visit_rows.sorted()
  tab.click("Near meetings")
  expect rows_of_all_pages(tab, 4) == meeting_rows.sorted()
}

test "each way that a visit can end has its own words" {
  expect ending_text(:had_enough) == "Left in peace"
  expect ending_text(:feeder_empty) == "The seed ran out"
  expect ending_text(:scared_by(:admiral)) == "Fled from Admiral"
  expect ending_text(:yielded_to(:quiff)) == "Gave way to Quiff"
  expect ending_text(:hawk) == "Fled from the hawk"
  expect ending_text(:morning_over) == "Stayed to the end"
}

test "a visit is written in when it ends, and not before" {
  tab = paused_at(26)
  tab.click("Visits")
  expect tab.is_visible("0 visits on morning 1") and tab.is_visible("Nobody has finished a visit.")
  tab.type("Time", "27")
  expect rows(tab, "book", 6) == [
    "7:01 | Mabel | Tray B, millet | 20 s | 3 | Gave way to Spangle",
    "7:01 | Hazel | Hopper A, sunflower | 1 min 15 s | 5 | Fled from Spangle",
    "7:00 | Domino | Hopper A, sunflower | 1 min 30 s | 5 | Gave way to Rufus",
  ]

  // Those thirteen seeds are the ones that are missing.
  expect tab.texts(css(".stock")) == ["Sunflower, 410 left", "Millet, 797 left"]
  expect tab.texts(css(".legend li"))[..2]
    == ["Hopper A: 410 of 420 seeds left", "Tray B: 797 of 800 seeds left"]
}

test "the chart has a bar for each visit, at its time" {
  tab = paused_at(27)
  tab.click("Visits")
  expect tab.count(css(".bar")) == 3

  // Domino sat from tick 9 to tick 27, out of 720.
  style = tab.attribute(css(".track.domino .bar.at-0.cut-short"), "style") else ""
  expect style.contains("left: 1.25%") and style.contains("width: 2.5%")
}

test "a near meeting isn't written in before it happens" {
  tab = paused_at(26)
  tab.click("Near meetings")
  expect tab.is_visible("0 near meetings on morning 1") and tab.count(css(".news li")) == 0
}

test "near meetings stay in the book when the morning is wound back, but leave the news" {
  tab = paused_at(27)
  tab.click("Near meetings")
  expect tab.texts(css(".news li")) == [
    "7:02 Hazel fled from Spangle",
    "7:02 Domino gave up a perch to Rufus",
    "7:02 Mabel gave up a perch to Spangle",
  ]
  tab.type("Time", "0")
  expect tab.count(css(".news li")) == 0
  expect rows(tab, "book", 4).sorted() == [
    "7:02 | Domino | Hopper A, sunflower | Domino gave up a perch to Rufus",
    "7:02 | Hazel | Hopper A, sunflower | Hazel fled from Spangle",
    "7:02 | Mabel | Tray B, millet | Mabel gave up a perch to Spangle",
  ]
}

test "a visit can be watched again, even after its feeder has been taken down" {
  tab = open_tab("/")
  skip_morning(tab)
  tab.press_in("Hopper A", "delete")
  tab.click("Visits")
  tab.click("When")
  tab.click("Watch Domino at 7:00")
  wait(2s)
  expect tab.texts(css(".nameplate h2")) == ["Domino"]
  expect tab.texts(css(".doing")) == ["Eating at Hopper A."]
  tab.click("Arrange for tomorrow")
  expect tab.count(css(".feeder")) == 1
}

test "a visit that's found by searching is watched from just before it, and its bird is followed" {
  tab = open_tab("/")
  skip_morning(tab)
  for control in ["Admiral", "Visits"] { tab.click(control) }
  tab.type(css(".book input[type=search]"), "Pip")
  wait(1s)
  expect rows(tab, "book", 6) == ["7:50 | Pip | Hopper A, sunflower | 5 s | 0 | Gave way to Quiff"]
  tab.click("Watch Pip at 7:50")
  expect time(tab) == "7:49" and tab.is_visible("Pause")
  expect tab.texts(css(".nameplate h2")) == ["Pip"]
}
