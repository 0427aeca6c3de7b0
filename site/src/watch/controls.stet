// The controls on the sill while a morning is being watched.
import icons { Icon }
import ../rules/clock { last_tick, time_of_day }
import ./viewing { Speed }

pub view Controls() {
  <button
    class="icon"
    autofocus
    aria-label={if viewing.is_playing { "Pause" } else { "Play" }}
    on.click={viewing.play_or_pause()}
  >
    <Icon name={if viewing.is_playing { icons.pause } else { icons.play }}/>
  </button>
  <b class="time">{time_of_day(viewing.tick)}</b>
  <input
    type="range"
    aria-label="Time"
    aria-valuetext={time_of_day(viewing.tick)}
    min="0"
    max={last_tick}
    value={viewing.tick}
    on.input={viewing.seek(F64(value))}
  />
  <div class="segmented" role="group" aria-label="Speed">
    for speed in Speed.all {
      <button aria-pressed={speed == viewing.speed} on.click={viewing.set_speed(speed)}>
        {speed.label}
      </button>
    }
  </div>
  if viewing.imagined is none { <Onward/> } else { <SkipAndBack/> }
}

// This is one button with two jobs, so that it keeps the focus as the morning ends.
view Onward() {
  <button
    class="onward"
    class.primary={viewing.is_finished}
    on.click={if viewing.is_finished { viewing.back_to_arranging() } else { viewing.skip_to_end() }}
  >
    if viewing.is_finished { "Arrange for tomorrow" } else { "Skip to 8:00" }
  </button>
}

// A what-if can be left at any moment. Skip stays at 8:00, so that the slider keeps its width.
view SkipAndBack() {
  live is_over = viewing.tick == last_tick

  fn skip() {
    viewing.skip_to_end()
    Window.focus("back")
  }

  <button class="skip" disabled={@is_over} on.click={skip()}>"Skip to 8:00"</button>
  <button id="back" class="back" class.primary={@is_over} on.click={viewing.back_to_arranging()}>
    "Back to arranging"
  </button>
}
