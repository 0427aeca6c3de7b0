// What each morning brings. The week repeats, so an arrangement can be tried against all of it.
import ./clock { ticks_a_minute }

// `appetite_percent` is how large a breakfast has to be, next to one on a mild day.
pub table Weather | label: Str    | celsius: Int | appetite_percent: u8 {
  mild            | "Mild"        | 1            | 100
  frost           | "Hard frost"  | -6           | 110
  snow            | "Snow"        | -4           | 120
  bitter          | "Bitter cold" | -18          | 140
}

// `hawk_at` is the tick at which a hawk comes over.
pub data Forecast { weather: Weather, hawk_at: Size? = none }

pub const hawk_ticks = 3 * ticks_a_minute
const jumpy_ticks = 15 * ticks_a_minute

const week = [
  Forecast { weather: :mild },
  Forecast { weather: :mild },
  Forecast { weather: :frost },
  Forecast { weather: :snow },
  Forecast { weather: :frost, hawk_at: 20 * ticks_a_minute },
  Forecast { weather: :snow },
  Forecast { weather: :bitter },
]

// Days are counted from 1.
pub fn forecast(day: Size) -> Forecast { week[(day - 1).floor_mod(week.size)] }

pub fn Forecast.in_brief(self) -> Text {
  @weather.label + (if @hawk_at is none { "" } else { ", hawk" })
}

pub fn Forecast.is_hawk_overhead(self, tick: Int) -> Bool {
  @hawk_at is some(start) and start <= tick < start + hawk_ticks
}

// For a while after a hawk, open ground feels twice as wide.
pub fn Forecast.is_jumpy(self, tick: Int) -> Bool {
  @hawk_at is some(start) and start <= tick < start + jumpy_ticks
}

expect [1, 7, 8].map(day => forecast(day).weather) == [Weather.mild, :bitter, :mild]

expect [239, 240, 275, 276].map(tick => forecast(5).is_hawk_overhead(tick))
  == [false, true, true, false]
