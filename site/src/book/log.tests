import test_tabs { BrowserTab, css, open_tab, wait }
import ../helpers { paused_at, skip_morning }

with test_tabs

fn rows(tab: BrowserTab, columns: Int) -> List<Text> {
  tab.texts(css("tbody td")).chunks(columns + 1).list().map(cells => cells[..columns].join(" | "))
}

test "a visit is written in when it ends, and not before" {
  tab = paused_at(26)
  tab.click("Visits")
  expect tab.is_visible("0 visits on morning 1") and tab.is_visible("Nobody has finished a visit.")
  tab.type("Time", "27")
  expect rows(tab, 6) == [
    "7:01 | Mabel | Tray B, millet | 20 s | 3 | Gave way to Spangle",
    "7:01 | Hazel | Hopper A, sunflower | 1 min 15 s | 5 | Fled from Spangle",
    "7:00 | Domino | Hopper A, sunflower | 1 min 30 s | 5 | Gave way to Rufus",
  ]

  // Those thirteen seeds are the ones that are missing.
  expect tab.texts(css(".stock")) == ["Sunflower, 410 left", "Millet, 797 left"]
  expect tab.texts(css(".legend li"))[..2]
    == ["Hopper A: 410 of 420 seeds left", "Tray B: 797 of 800 seeds left"]
}

test "the chart has a bar for each visit, at its time" {
  tab = paused_at(27)
  tab.click("Visits")
  expect tab.count(css(".bar")) == 3

  // Domino sat from tick 9 to tick 27, out of 720.
  style = tab.attribute(css(".track.domino .bar.at-0.cut-short"), "style") else ""
  expect style.contains("left: 1.25%") and style.contains("width: 2.5%")
}

test "near meetings stay in the book when the morning is wound back, but leave the news" {
  tab = paused_at(27)
  tab.click("Near meetings")
  expect tab.texts(css(".news li")) == [
    "7:02 Hazel fled from Spangle",
    "7:02 Domino gave up a perch to Rufus",
    "7:02 Mabel gave up a perch to Spangle",
  ]
  tab.type("Time", "0")
  expect tab.count(css(".news li")) == 0
  expect rows(tab, 4).sorted() == [
    "7:02 | Domino | Hopper A, sunflower | Domino gave up a perch to Rufus",
    "7:02 | Hazel | Hopper A, sunflower | Hazel fled from Spangle",
    "7:02 | Mabel | Tray B, millet | Mabel gave up a perch to Spangle",
  ]
}

test "a visit can be watched again, even after its feeder has been taken down" {
  tab = open_tab("/")
  skip_morning(tab)
  tab.press_in("Hopper A", "delete")
  tab.click("Visits")
  tab.click("When")
  tab.click("Watch Domino at 7:00")
  wait(2s)
  expect tab.texts(css(".nameplate h2")) == ["Domino"]
  expect tab.texts(css(".doing")) == ["Eating at Hopper A."]
  tab.click("Arrange for tomorrow")
  expect tab.count(css(".feeder")) == 1
}
