import ./entry { Entry }
import ./feeders { Feeder, Style }
import ./garden { Garden }
import ./journal { Journal }
import ./morning { Morning }
import ./seeds { Seed }
import ./spot { Spot }

pub fn feeder(x: Int, y: Int, style: Style, seed: Seed) -> Feeder {
  Feeder { spot: Spot.nearest_to(x, y), style, seed }
}

// The bullies are drawn off to the peanuts, and the small birds have safflower beside the spruce.
pub fn kind_garden() -> Garden {
  Garden {
    feeders: [
      feeder(24, 4, :tray, :safflower),
      feeder(30, 42, :tube, :peanuts),
      feeder(118, 20, :hopper, :nyjer),
      feeder(82, 20, :hopper, :peanuts),
    ],
    brush_piles: [Spot { x: 48, y: 40 }, Spot { x: 100, y: 20 }],
  }
}

// On the first morning, this gets seven lines of advice.
pub fn awkward_garden() -> Garden {
  Garden {
    feeders: [
      feeder(108, 30, :tube, :millet), feeder(52, 30, :tube, :safflower),
      feeder(67, 15, :hopper, :hearts), feeder(20, 30, :tube, :millet),
    ],
    brush_piles: [Spot { x: 22, y: 3 }],
  }
}

// A book as the first release saved it, after one morning in the first garden.
pub const old_book: Str = embed "old_book.json"

// The first garden, with another seed in Hopper A.
pub fn first_garden_with(seed: Seed) -> Garden {
  var layout = Garden.first()
  layout.feeders[0].seed = seed
  layout
}

// A book of just these mornings, all in the first garden. The newest is given last.
pub fn book_with(days: [Size]) -> Journal {
  Journal {
    entries: List.filled_by(days.last() else 0, i => {
      if days.has(i + 1) { some(Entry(Morning(Garden.first(), i + 1))) } else { none }
    }),
  }
}

// The same, with every morning from the first.
pub fn book_of(mornings: Size) -> Journal { book_with(List.filled_by(mornings, i => Size(i + 1))) }

// The same book, but with these mornings no longer replaying.
pub fn spoiled(take book: Journal, days: [Int]) -> Journal {
  for day in days {
    if edit book.entries[day - 1] is some(entry) { entry.checksum = 0 }
  }

  book
}
