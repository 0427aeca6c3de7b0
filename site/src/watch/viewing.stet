// The morning that's being watched, or that was watched last, and how far it has got.
import ../arrange/plan
import ../rules/birds { Bird }
import ../rules/clock { last_tick }
import ../rules/meetings
import ../rules/morning { Morning }

pub table Speed | label: Str | ticks_a_second: F64 {
  gentle        | "1×"       | 6.0
  brisk         | "3×"       | 18.0
  rushed        | "10×"      | 60.0
}

pub var latest: Morning? = none
pub var is_watching = false
pub var is_playing = false
pub var speed = Speed.gentle
pub var followed = Bird.pip

// This counts ticks, and has a fraction so that flights are smooth.
pub var moment = 0.0

// The furthest tick that has been reached, which stays put when the morning is wound back.
pub var seen = 0

pub live tick = @moment.floor().to_int_clamped(0, last_tick)
pub live is_finished = @seen == last_tick
pub live near_meetings = if @latest is some(played) { meetings.during(played) } else { [] }
pub live next_day = (@latest?.day else 0) + 1

task play {
  run while @is_playing

  var last_frame = await Window.next_frame()
  loop {
    now = await Window.next_frame()

    // A hidden tab gets no frames, so a long gap counts as a short one.
    seek(@moment + min(now - last_frame, 250.0) / 1000.0 * @speed.ticks_a_second)
    last_frame = now
  }
}

pub fn start_morning() {
  plan.select(none)
  @latest = Morning(plan.arrangement, @next_day)
  (@moment, @seen) = (0.0, 0)
  (@is_watching, @is_playing) = (true, true)
}

pub fn seek(to: F64) {
  @moment = to.clamp(0.0, F64(last_tick))
  @seen = max(@seen, @tick)
  if @tick == last_tick { @is_playing = false }
}

pub fn play_or_pause() {
  if @tick == last_tick { @moment = 0.0 }
  @is_playing = not @is_playing
}

pub fn set_speed(chosen: Speed) { @speed = chosen }

pub fn back_to_arranging() {
  seek(F64(last_tick))
  @is_watching = false
}

pub fn follow(bird: Bird) {
  plan.select(none)
  @followed = bird
}

// Winds back to just before something in the book, so that it's seen to happen.
pub fn replay(bird: Bird, at: Int) {
  follow(bird)
  seek(F64(at - 8))
  (@is_watching, @is_playing, @speed) = (true, true, Speed.gentle)
  Window.scroll_into_view("window")
}
