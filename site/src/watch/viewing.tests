import test_tabs { BrowserTab, css, open_tab, wait }
import ../helpers { paused_at, skip_morning, time }
import ../rules/garden { Garden }

with test_tabs

test "a morning plays, pauses, speeds up and stops at eight" {
  tab = open_tab("/")
  tab.set_frame_rate(5)
  tab.click("Watch the morning")
  wait(5s)
  tab.click("Pause")
  wait(5s)
  expect time(tab) == "7:02"
  tab.click("10×")
  tab.click("Play")
  wait(13s)
  expect time(tab) == "8:00" and tab.is_visible("Arrange for tomorrow")
  tab.click("Play")
  expect time(tab) == "7:00"
}

fn chosen_speed(tab: BrowserTab) -> Text {
  tab.texts(css(".segmented [aria-pressed=true]")).join("")
}

test "the next morning keeps the speed that was chosen, but one from the book plays at 1×" {
  tab = open_tab("/")
  tab.set_frame_rate(5)
  for control in ["Watch the morning", "3×", "Skip to 8:00", "Arrange for tomorrow"] {
    tab.click(control)
  }

  tab.click("Watch the morning")
  wait(5s)
  expect chosen_speed(tab) == "3×" and time(tab) == "7:07"
  for control in ["Skip to 8:00", "Mornings", "Watch morning 1"] { tab.click(control) }
  wait(5s)
  expect chosen_speed(tab) == "1×" and time(tab) == "7:02"
}

test "the garden can't be changed during a morning" {
  tab = paused_at(100)
  expect tab.count(css(".handle")) == 0 and not tab.is_visible("Hang a feeder")
  tab.click("Skip to 8:00")
  tab.click("Arrange for tomorrow")
  expect tab.count(css(".handle")) == 2 and tab.is_visible("Hang a feeder")
}

test "each visit in the record is drawn, with that bird on that perch" {
  set_time_limit(120s)
  tab = paused_at(0)
  perches = [["367 405", "453 405", ""], ["612 365", "712 365", "664 367"]]
  for visit in Morning(Garden.first(), 1).visits_until(last_tick) {
    tab.type("Time", "{visit.to - 1}")
    expect tab.attribute(css(".bird.{visit.bird.name}"), "transform")
      == "translate({perches[visit.perch.feeder][visit.perch.slot]})"
  }
}

test "the roster and the hopper's glass agree with the seeds that were taken" {
  tab = paused_at(720)
  visits = Morning(Garden.first(), 1).visits_until(last_tick)
  shares = Bird.all.map(bird => {
    eaten = visits.filter(it => it.bird == bird).sum(it => it.seeds * [12, 4][it.perch.feeder])
    if eaten >= bird.appetite { "✓ fed" } else { "{100 * eaten / bird.appetite}%" }
  })

  expect tab.texts(css(".share")) == shares
  expect tab.attribute(css("[aria-label=Rufus] .meter span"), "style") == "width: {shares[2]};"
  expect tab.texts(css(".score b")) == ["3 of 12"]

  // The glass is 42 high, and holds 420 seeds.
  left = 420 - visits.filter(it => it.perch.feeder == 0).sum(it => it.seeds)
  expect tab.attribute(css(".feeder rect.seed-level"), "height") == "{left.ceil_div(10)}"
  tab.type("Time", "0")
  expect tab.attribute(css(".feeder rect.seed-level"), "height") == "42"
}

test "the forecast's snow and hawk turn up" {
  tab = open_tab("/")
  for _ in 0..3 { skip_morning(tab) }
  expect tab.count(css(".snowfall")) == 1
  skip_morning(tab)
  expect tab.texts(css(".forecast"))
    == ["Morning 5. Hard frost, -6 °C. Birds need 10% more. A hawk is about."]
  tab.click("Watch the morning")
  expect (tab.count(css(".snowfall")), tab.count(css(".hawk"))) == (0, 0)
  tab.type("Time", "250")
  expect tab.count(css(".hawk")) == 1
}
