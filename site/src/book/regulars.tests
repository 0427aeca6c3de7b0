import test_tabs { css }
import ../helpers { open_with, paused_at, skip_morning }
import ../rules/garden { Garden }
import ../rules/samples { feeder }

with test_tabs

test "favorites don't give away a morning that's still going on" {
  tab = paused_at(719)
  expect tab.is_visible("This page is written up at 8:00.")
  tab.type("Time", "720")
  expect tab.count(css(".profile")) == 12
}

test "a bird's page adds up the visits that the book has charted" {
  // Admiral can only use the hopper, and Mabel can't use either.
  tab = open_with(Garden {
    feeders: [feeder(30, 30, :tube, :nyjer), feeder(22, 2, :hopper, :peanuts)],
  })

  var visits = 0
  for _ in 0..2 {
    skip_morning(tab)
    tab.click("Visits")
    visits += tab.count(css(".track.admiral .bar"))
  }

  tab.click("Favorites")
  expect tab.texts(css(".profile.admiral dd"))
    == ["2 of 2", "{visits}", "Peanuts", "Hopper", "Nobody"]
  expect tab.texts(css(".profile.spangle dd")).last() == "Admiral"
  expect tab.texts(css(".profile.mabel p")) == ["Hasn't been to a feeder yet."]
}
