// A morning runs from 7:00 to 8:00, in ticks of five seconds.

pub const tick_seconds = 5
pub const ticks_a_minute = 60 / tick_seconds
pub const last_tick = 60 * ticks_a_minute

pub fn time_of_day(tick: Int) -> Text {
  minutes = tick / ticks_a_minute
  "{7 + minutes / 60}:{(minutes % 60).zero_pad(2)}"
}

pub fn length_of_time(ticks: Int) -> Text {
  (minutes, seconds) = (ticks / ticks_a_minute, ticks % ticks_a_minute * tick_seconds)
  if minutes == 0 { return "{seconds} s" }
  if seconds == 0 { "{minutes} min" } else { "{minutes} min {seconds} s" }
}

expect [0, 11, 12, 719, 720].map(time_of_day) == ["7:00", "7:00", "7:01", "7:59", "8:00"]
expect [1, 12, 27].map(length_of_time) == ["5 s", "1 min", "2 min 15 s"]
