// The garden at one moment as a bird sees it, and what the bird makes of that.
import ./birds { Bird }
import ./choice { Hunger, Mood, Prospect }
import ./clock { last_tick }
import ./garden { Garden }
import ./perches { Perch, Perches }
import ./weather { Forecast, Weather }

// A bully frightens birds at feeders that are nearer than this, in decimeters.
pub const bully_reach = 40

// Below this hunger, only a bully bothers to come out.
const peckish = 20

// Why a bird is staying in cover.
pub type Hindrance =
  | content
  | nothing_suits
  | seed_gone
  | too_exposed
  | afraid_of(Bird)
  | no_perch
  | hawk

pub type Decision = go(feeder: Size) | stay(Hindrance)

pub data Outlook {
  garden: read Garden,
  perches: read Perches,
  stock: [Int],
  forecast: Forecast,
  tick: Int,
}

pub fn breakfast(bird: Bird, weather: Weather) -> Int {
  Int(bird.appetite) * weather.appetite_percent / 100
}

// Hunger climbs from 60 to 100 over a morning, and a whole breakfast takes 60 off it.
fn Outlook.hunger(self, bird: Bird, eaten: Int) -> Hunger {
  (60 + 40 * @tick / last_tick - 60 * eaten / breakfast(bird, @forecast.weather)).clamp(0, 100)
}

pub fn Outlook.mood(self, bird: Bird, eaten: Int) -> Mood {
  Mood { hunger: @hunger(bird, eaten), timidity: bird.timidity }
}

// The bully that frightens this bird most at a feeder, and how much.
pub fn Outlook.worst_bully(self, bird: Bird, feeder: Size) -> (Bird, u8)? {
  var worst: (Bird, u8)? = none
  for other, stay in @perches.stays {
    if not (other.is_bully() and other.outranks(bird)) { continue }
    gap = @garden.feeders[feeder].spot.distance(@garden.feeders[stay.perch.feeder].spot)
    menace = 2 * (bully_reach - gap)
    if menace > (worst?.1 else 0) { worst = (other, u8(menace)) }
  }

  worst
}

// This is none if the bird can't eat from that feeder.
pub fn Outlook.prospect(self, bird: Bird, index: Size) -> Prospect? {
  feeder = @garden.feeders[index]
  caution = if @forecast.is_jumpy(@tick) { 2 } else { 1 }
  Prospect {
    feeder: index,
    energy: feeder.seed.energy,
    handling: try feeder.handling_for(bird),
    exposure: u16(@garden.exposure(feeder.spot) * caution),
    menace: @worst_bully(bird, index)?.1 else 0,
  }
}

// The perch that a bird would land on: a free one, or else that of the lowest bird that it
// outranks. A bully tries those in the other order.
pub fn Outlook.perch_for(self, bird: Bird, feeder: Size) -> Perch? {
  var free: Perch? = none, lowest = bird, lowest_perch: Perch? = none
  for slot in 0..@garden.feeders[feeder].style.perches {
    perch = Perch { feeder, slot }
    match @perches.sitter(perch) {
      none => free = free else perch
      some(sitter) => if lowest.outranks(sitter) { (lowest, lowest_perch) = (sitter, perch) }
    }
  }

  if free is none or (bird.is_bully() and lowest_perch is not none) { lowest_perch } else { free }
}

pub fn Outlook.decide(self, bird: Bird, mood: Mood) -> Decision {
  // A bird only sets out for seed that's there, and that it can eat and dares to. No other feeder
  // with seed and a perch for it has more appeal.
  claim if result is :go(feeder) {
    @stock[feeder] > 0
      and @prospect(bird, feeder) is some(goal)
      and mood.dares(goal)
      and every index in 0..@garden.feeders.size {
        if @prospect(bird, index) is some(other)
            and @stock[index] > 0
            and @perch_for(bird, index) is not none {
          mood.appeal(other) <= mood.appeal(goal)
        }
      }
  }

  if @forecast.is_hawk_overhead(@tick) { return :stay(:hawk) }
  if mood.hunger < peckish and not bird.is_bully() { return :stay(:content) }

  suitable = @prospects(bird)
  if suitable.is_empty() { return :stay(:nothing_suits) }
  open = suitable.filter(prospect => @is_open_to(bird, prospect.feeder))
  if mood.choose(open) is some(chosen) { return :go(chosen.feeder) }

  :stay(@hindrance(bird, mood, suitable))
}

fn Outlook.is_open_to(self, bird: Bird, feeder: Size) -> Bool {
  @stock[feeder] > 0 and @perch_for(bird, feeder) is not none
}

fn Outlook.prospects(self, bird: Bird) -> List<Prospect> {
  claim every found in result { @prospect(bird, found.feeder) == found }
  claim every index in 0..@garden.feeders.size {
    if @prospect(bird, index) is some(found) { result.has(found) }
  }

  var all = List<Prospect>()
  for index in 0..@garden.feeders.size {
    if @prospect(bird, index) is some(found) { all.push(found) }
  }

  all
}

// Of the things that keep a bird from the feeders, this finds the one that's nearest to success.
fn Outlook.hindrance(self, bird: Bird, mood: Mood, suitable: [Prospect]) -> Hindrance {
  tempting = suitable.filter(prospect => mood.dares(Prospect { ..prospect, menace: 0 }))
  stocked = tempting.filter(prospect => @stock[prospect.feeder] > 0)
  best = stocked.max_by(prospect => mood.appeal(prospect)) else {
    has_food = suitable.any(prospect => @stock[prospect.feeder] > 0)
    return if has_food and tempting.is_empty() { :too_exposed } else { :seed_gone }
  }

  if not mood.dares(best) and @worst_bully(bird, best.feeder) is some((bully, _)) {
    :afraid_of(bully)
  } else {
    :no_perch
  }
}
