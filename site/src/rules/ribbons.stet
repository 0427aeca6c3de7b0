// Things to aim for, from the easiest to the hardest.
import ./journal { Entry, Journal }
import ./weather { Forecast }

pub table Ribbon | label: Str             | task: Str {
  smallest       | "The smallest regular" | "Get Pip her breakfast."
  full_house     | "Full house"           | "Feed all twelve in one morning."
  hawk           | "Under the hawk's eye" | "Feed all twelve when the hawk is about."
  midwinter      | "Bleak midwinter"      | "Feed all twelve in bitter cold."
}

fn Ribbon.is_earned(self, entry: Entry, forecast: Forecast) -> Bool {
  fed_all = entry.hungry().is_empty()
  match self {
    :smallest => entry.has_fed(:pip)
    :full_house => fed_all
    :hawk => fed_all and forecast.hawk_at is not none
    :midwinter => fed_all and forecast.weather == :bitter
  }
}

pub fn Ribbon.day_won(self, history: Journal) -> Int? {
  for index, entry in history.entries {
    if @is_earned(entry, weather.forecast(index + 1)) { return index + 1 }
  }

  none
}
