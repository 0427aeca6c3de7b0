import json
import test_tabs { css }
import ../helpers { open_book, paused_at, time }
import ../rules/garden { Garden }
import ../rules/samples { book_of }

with test_tabs

test "at dawn, Pip's fear of the hopper outweighs its food" {
  tab = paused_at(0)

  // The food is 20 × 12 / 6, and the fear is 52 × 8 × (110 - 60) / 300.
  expect tab.texts(css(".reading")) == ["Hunger 60", "Food 40", "Fear 69"]
  expect tab.texts(css(".unfit")) == ["Pip can't open these."]
  expect tab.texts(css(".doing")) == ["Resting in the spruce."]
  tab.type("Time", "72")
  expect tab.texts(css(".doing")) == ["Not hungry enough yet to risk the open."]
  expect tab.texts(css(".hunger")) == ["Hunger 64"]
}

test "another bird sees the same garden differently" {
  tab = paused_at(0)
  tab.click("Mabel")
  expect tab.texts(css(".reading")) == ["Hunger 60", "Food 80", "Fear 27"]
  expect tab.texts(css(".unfit")) == ["Mabel is too heavy for it."]
}

test "a feeding bird's hunger falls, and its fear goes by the hunger that it landed with" {
  first = Morning(Garden.first(), 1).station.visits.first_where(it => it.bird == :soot)
    else panic("Soot visits the tray")
  tab = paused_at(first.to - 1)
  tab.click("Soot")

  // She lands at 7:55 with a hunger of 96, and nine millet seeds take off 60 × 36 / 340.
  expect (60 + first.from / 18, first.seeds) == (96, 9)
  expect tab.texts(css(".hunger")) == ["Hunger 91"]

  // The tray's fear is 82 × 9 × (110 - 96) / 300.
  expect tab.texts(css(".fear"))[1] == "Fear 34"
}

test "the notes follow Admiral from his perch, through the hawk, to the end of the morning" {
  tab = open_book(json.encode(book_of(8)))
  for control in ["Mornings", "Watch morning 5", "Pause", "Admiral"] { tab.click(control) }
  for (minute, words) in [
    (19, "Eating at Hopper A."),
    (20, "Diving for cover. There's a hawk!"),
    (21, "Resting in the spruce."),
    (22, "Keeping very still. There's a hawk."),
    (59, "Done for the morning."),
  ] {
    tab.type("Time", "{12 * minute}")
    expect time(tab) == "7:{minute}" and tab.texts(css(".doing")) == [words]
  }
}

test "a bird can be followed by pressing it in the garden" {
  tab = paused_at(0)
  tab.click(css(".bird.admiral"))
  expect tab.texts(css(".nameplate h2")) == ["Admiral"]
}

test "at 7:59, when the feeders are deserted, nobody is still waiting for a bully or a perch" {
  tab = paused_at(719)
  doings = Bird.all.flat_map(bird => {
    tab.click(bird.label)
    tab.texts(css(".doing"))
  })

  expect doings.size == 12
  expect doings.filter(it => it.starts_with("Waiting")) == []
}

// A bird in cover looks out at least every 40 seconds, so its reason may be that old.
test "what a bird is said to be waiting for was there in the last 40 seconds" (
  layout: Garden,
  day: u8,
  bird: Bird,
) {
  played = Morning(layout, day)
  for tick in 8..=720 {
    words = doing(played, bird, tick)
    lately = Bird.all.filter(
      other => played.station.film[tick - 8..tick + 1].any(it => it.perches.stays.has(other))
    )
    if words.ends_with("to leave.") { expect lately.any(it => words.contains(it.label)) }
    if words.ends_with("for a perch.") { expect lately.count(it => it.outranks(bird)) >= 2 }
    if words.ends_with("a hawk.") {
      expect played.forecast.is_hawk_overhead(tick) or played.forecast.is_hawk_overhead(tick - 8)
    }
  }
}
