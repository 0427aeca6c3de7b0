// Things to aim for, from the easiest to the hardest.
import ./birds { Bird }
import ./clock { last_tick }
import ./entry { Entry }
import ./journal { Journal }
import ./morning { Morning }
import ./weather { Forecast }

pub table Ribbon | label: Str             | task: Str {
  smallest       | "The smallest regular" | "Get Pip her breakfast."
  full_house     | "Full house"           | "Feed all twelve in one morning."
  hawk           | "Under the hawk's eye" | "Feed all twelve when the hawk is about."
  midwinter      | "Bleak midwinter"      | "Feed all twelve in bitter cold."
}

fn Ribbon.is_earned(self, entry: Entry, forecast: Forecast) -> Bool {
  fed_all = entry.hungry().is_empty()
  match self {
    :smallest => entry.has_fed(:pip)
    :full_house => fed_all
    :hawk => fed_all and forecast.hawk_at is not none
    :midwinter => fed_all and forecast.weather == :bitter
  }
}

spec fn Ribbon.is_earned_on(self, day: Int, book: Journal) -> Bool {
  book.entry(day) is some(entry) and @is_earned(entry, weather.forecast(day))
}

pub fn Ribbon.day_won(self, book: Journal) -> Int? {
  // It belongs to the earliest of the mornings that remain and that earned it, if any did.
  claim if result is some(day) { @is_earned_on(day, book) }
  claim every day: Size {
    not @is_earned_on(day, book) or (result is some(won) and won <= day)
  }

  for index, kept in book.entries {
    if kept is some(entry) and @is_earned(entry, weather.forecast(index + 1)) { return index + 1 }
  }

  none
}

// The ribbons that this morning was the first to win.
pub fn won_by(played: Morning, book: Journal) -> List<Ribbon> {
  // No morning is praised for feeding a bird that it left hungry, whatever the book says.
  claim every ribbon in result {
    every bird: Bird {
      played.percent_fed(bird, last_tick) == 100 or (ribbon == :smallest and bird != :pip)
    }
  }

  // The morning that's in the book gets just the ribbons that the book gives its day.
  claim if book.entry(played.day) == Entry(played) {
    every ribbon: Ribbon { result.has(ribbon) == (ribbon.day_won(book) == played.day) }
  }

  // The book's entry for this day may be another tab's, from a different garden.
  own = Entry(played)
  Ribbon.all.filter(it => it.day_won(book) == played.day and it.is_earned(own, played.forecast))
}
