// What's seen through the glass.
import ./arrange/handles { Handles }
import ./arrange/plan
import ./art/scenery { Backdrop, Snowfall }
import ./art/stage
import ./book/saving
import ./lawn { Lawn, Letters }
import ./rules/clock { last_tick }
import ./rules/morning { Morning }
import ./rules/weather
import ./watch/flock { Flock, Roosting }
import ./watch/viewing

pub view BeforeDawn() {
  <Picture day={saving.next_day} tick={0}>
    <Lawn
      garden={plan.arrangement}
      stock={plan.arrangement.feeders.map(feeder => feeder.capacity())}
    />
  </Picture>
  <Handles><Letters garden={plan.arrangement}/><Roosting/></Handles>
}

pub view DuringMorning(of: Morning) {
  <Picture day={of.day} tick={viewing.tick}>
    <Lawn garden={of.garden} stock={of.station.film[viewing.tick].stock}/>
    <Letters garden={of.garden}/>
    <Flock of={of}/>
  </Picture>
}

view Picture(day: Int, tick: Int, children: view()) {
  forecast = weather.forecast(day)

  <svg viewBox="0 0 {stage.width} {stage.height}" role="img" aria-label="The garden">
    <Backdrop weather={forecast.weather} daylight={F64(tick) / F64(last_tick)}/>
    children()
    if forecast.weather == :snow { <Snowfall/> }
  </svg>
}
