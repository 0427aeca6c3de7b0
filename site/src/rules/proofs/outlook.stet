part of outlook

// An empty feeder stays empty, so what held a bird back is still true at 8:00.
pub proof fn stays_real(
  why: Hindrance,
  bird: Bird,
  garden: Garden,
  forecast: Forecast,
  before: [Int],
  after: [Int],
) {
  about why.is_real(bird, garden, forecast, before), why.is_real(bird, garden, forecast, after)
  claim if why.is_real(bird, garden, forecast, before) and never_refilled(before, after) {
    why.is_real(bird, garden, forecast, after)
  }
}

// If a bird dares no feeder now, it wouldn't at the least hunger that brings it out, either.
proof fn shyness_is_real(outlook: Outlook, bird: Bird, mood: Mood, suitable: [Prospect]) {
  require mood.timidity == bird.timidity and (mood.hunger >= peckish or bird.is_bully())
  require every index in 0..outlook.garden.feeders.size {
    outlook.garden.feeders[index].handling_for(bird) is none
      or (outlook.prospect(bird, index) is some(seen) and suitable.has(seen))
  }

  claim if outlook.forecast.hawk_at is none
      and suitable.all(seen => not mood.dares(Prospect { ..seen, menace: 0 })) {
    is_daunting(outlook.garden, bird)
  }

  least = Mood { ..mood, hunger: if bird.is_bully() { 0 } else { peckish } }
  prove every seen in suitable {
    least.appeal(Prospect { ..seen, menace: 0 }) <= mood.appeal(Prospect { ..seen, menace: 0 })
  }
}
