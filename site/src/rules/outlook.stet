// The garden at one moment as a bird sees it, and what the bird makes of that.
import ./birds { Bird }
import ./choice { Hunger, Mood, Prospect }
import ./clock { last_tick, ticks_a_minute }
import ./garden { Garden }
import ./perches { Perch, Perches }
import ./seeds
import ./weather { Forecast, Weather }

part proofs/outlook

// A bully frightens birds at feeders that are nearer than this, in decimeters.
pub const bully_reach = 40

// Below this hunger, only a bully bothers to come out.
const peckish = 20

// Why a bird is staying in cover.
pub type Hindrance =
  | content
  | nothing_suits
  | seed_gone
  | too_exposed
  | afraid_of(Bird)
  | no_perch
  | hawk

// A feeder that this bird can eat from is empty.
pub spec fn has_run_out(garden: Garden, stock: [Int], bird: Bird) -> Bool {
  any index, hung in garden.feeders {
    hung.handling_for(bird) is not none and index < stock.size and stock[index] <= 0
  }
}

// With no bully or hawk about, this bird might still not dare any feeder that it can eat from.
pub spec fn is_daunting(garden: Garden, bird: Bird) -> Bool {
  opaque
  least = Mood { hunger: if bird.is_bully() { 0 } else { peckish }, timidity: bird.timidity }
  every feeder, hung in garden.feeders {
    if hung.handling_for(bird) is some(handling) {
      exposure = u16(garden.exposure(hung.spot))
      not least.dares(Prospect { feeder, energy: hung.seed.energy, handling, exposure })
    }
  }
}

// What a hindrance says of the garden. It stays true all morning, since no feeder is refilled.
pub spec fn Hindrance.is_real(
  self,
  bird: Bird,
  garden: Garden,
  forecast: Forecast,
  stock: [Int],
) -> Bool {
  opaque
  can_eat = garden.feeders.any(hung => hung.handling_for(bird) is not none)
  match self {
    :nothing_suits => not can_eat
    :seed_gone => has_run_out(garden, stock, bird)
    :too_exposed => can_eat and (forecast.hawk_at is not none or is_daunting(garden, bird))
    :afraid_of(bully) => bully.is_bully()
    :content | :no_perch | :hawk => true
  }
}

pub spec fn never_refilled(before: [Int], after: [Int]) -> Bool {
  after.size == before.size and every feeder, left in after { left <= before[feeder] }
}

pub type Decision = go(feeder: Size) | stay(Hindrance)

pub data Outlook {
  garden: read Garden,
  perches: read Perches,
  stock: [Int],
  forecast: Forecast,
  tick: Size,
}
  where stock.size >= garden.feeders.size
    and perches.stays.all((_, stay) => stay.perch.feeder < garden.feeders.size)

pub fn breakfast(bird: Bird, weather: Weather) -> Int {
  Int(bird.appetite) * weather.appetite_percent / 100
}

// Hunger climbs from 60 to 100 over a morning, and a whole breakfast takes 60 off it.
fn Outlook.hunger(self, bird: Bird, eaten: Size) -> Hunger {
  (60 + 40 * @tick / last_tick - 60 * eaten / breakfast(bird, @forecast.weather)).clamp(0, 100)
}

pub fn Outlook.mood(self, bird: Bird, eaten: Size) -> Mood {
  spec needed = bird.appetite * @forecast.weather.appetite_percent / 100
  claim result.hunger == max(0, min(100, 60 + @tick / 18 - 60 * eaten / needed))
  claim result.timidity == bird.timidity

  Mood { hunger: @hunger(bird, eaten), timidity: bird.timidity }
}

// How much a bird at this feeder fears another that's on a perch.
spec fn Outlook.menace(self, bird: Bird, feeder: Size, other: Bird) -> Int {
  perch = @perches.perch_of(other) else return 0
  here = @garden.feeders.get(feeder) else return 0
  there = @garden.feeders.get(perch.feeder) else return 0
  if other.is_bully() and other.outranks(bird) {
    max(0, 80 - 2 * here.spot.distance(there.spot))
  } else {
    0
  }
}

// The bully that frightens this bird most at a feeder, and how much.
pub fn Outlook.worst_bully(self, bird: Bird, feeder: Size) -> (Bird, u8)? {
  require feeder < @garden.feeders.size
  claim every other: Bird { @menace(bird, feeder, other) <= (result?.1 else 0) }
  claim if result is some((bully, menace)) { 0 < menace and menace == @menace(bird, feeder, bully) }

  var worst: (Bird, u8)? = none
  for other, stay in @perches.stays {
    invariant every done: Bird {
      _rest.has(done) or @menace(bird, feeder, done) <= (worst?.1 else 0)
    }

    if not (other.is_bully() and other.outranks(bird)) { continue }
    gap = @garden.feeders[feeder].spot.distance(@garden.feeders[stay.perch.feeder].spot)
    menace = 2 * (bully_reach - gap)
    if menace > (worst?.1 else 0) { worst = (other, u8(menace)) }
  }

  worst
}

// This is none if the bird can't eat from that feeder.
pub fn Outlook.prospect(self, bird: Bird, index: Size) -> Prospect? {
  require index < @garden.feeders.size
  spec hung = @garden.feeders[index]
  spec ticks = seeds.handling(bird.beak, hung.seed)
  claim (result is none) == (ticks is none or bird.grams > hung.style.grams_held)
  claim if result is some(seen) {
    seen.feeder == index
      and seen.energy == hung.seed.energy
      and seen.handling == ticks
      and seen.exposure
        == @garden.exposure(hung.spot) * (if @forecast.is_jumpy(@tick) { 2 } else { 1 })
      and seen.menace == (@worst_bully(bird, index)?.1 else 0)
  }

  feeder = @garden.feeders[index]
  caution = if @forecast.is_jumpy(@tick) { 2 } else { 1 }
  Prospect {
    feeder: index,
    energy: feeder.seed.energy,
    handling: try feeder.handling_for(bird),
    exposure: u16(@garden.exposure(feeder.spot) * caution),
    menace: @worst_bully(bird, index)?.1 else 0,
  }
}

// The perch that a bird would land on: a free one, or else that of the lowest bird that it
// outranks. A bully tries those in the other order.
pub fn Outlook.perch_for(self, bird: Bird, feeder: Size) -> Perch? {
  require feeder < @garden.feeders.size
  spec slots = @garden.feeders[feeder].style.perches
  claim (result is none)
    == every slot in 0..slots { not @perches.is_open_to(bird, Perch { feeder, slot }) }
  claim if result is some(found) {
    found.feeder == feeder and found.slot < slots and @perches.is_open_to(bird, found)
  }

  // Only the lowest rank at a feeder is put off it, and only by a bully if there's a perch free.
  claim if result is some(found) and @perches.sitter(found) is some(loser) {
    every slot in 0..slots {
      match @perches.sitter(Perch { feeder, slot }) {
        some(other) => not loser.outranks(other)
        none => bird.is_bully()
      }
    }
  }

  var free: Perch? = none, lowest = bird, lowest_perch: Perch? = none
  for slot in 0..@garden.feeders[feeder].style.perches {
    perch = Perch { feeder, slot }
    match @perches.sitter(perch) {
      none => free = free else perch
      some(sitter) => if lowest.outranks(sitter) { (lowest, lowest_perch) = (sitter, perch) }
    }
  }

  if free is none or (bird.is_bully() and lowest_perch is not none) { lowest_perch } else { free }
}

// A feeder's appeal to a bird, or 0 unless it has a perch for that bird, and seed that it can eat.
spec fn Outlook.pull(self, bird: Bird, mood: Mood, feeder: Size) -> Int {
  opaque
  if feeder >= @garden.feeders.size or (@stock.get(feeder) else 0) <= 0 { return 0 }
  seen = @prospect(bird, feeder) else return 0
  if @perch_for(bird, feeder) is none { 0 } else { seen.food() - mood.fear(seen) }
}

pub fn Outlook.decide(self, bird: Bird, eaten: Size) -> Decision {
  spec own = @mood(bird, eaten)
  spec is_ready = not @forecast.is_hawk_overhead(@tick) and (own.hunger >= 20 or bird.is_bully())

  // A bird only sets out where food outweighs fear, and no other feeder has more pull.
  claim if result is :go(goal) {
    is_ready
      and @pull(bird, own, goal) > 0
      and every other: Size { @pull(bird, own, other) <= @pull(bird, own, goal) }
  }

  // If it's hungry and there's no hawk, it has to go when any feeder is worth the risk.
  claim if result is :stay(_) and is_ready {
    every feeder: Size { @pull(bird, own, feeder) <= 0 }
  }

  claim if result is :stay(why) { why.is_real(bird, @garden, @forecast, @stock) }
  claim never panics

  if @forecast.is_hawk_overhead(@tick) { return :stay(:hawk) }
  mood = @mood(bird, eaten)
  if mood.hunger < peckish and not bird.is_bully() { return :stay(:content) }

  suitable = @prospects(bird)
  if suitable.is_empty() { return :stay(:nothing_suits) }
  open = suitable.filter(prospect => @is_open_to(bird, prospect.feeder))
  prove every seen in open { @pull(bird, mood, seen.feeder) == mood.appeal(seen) } by {
    unfold @pull(bird, mood, seen.feeder)
  }

  prove every feeder: Size {
    @pull(bird, mood, feeder) == 0
      or (@prospect(bird, feeder) is some(seen) and seen.feeder == feeder and open.has(seen))
  } by {
    unfold @pull(bird, mood, feeder)
  }

  if mood.choose(open) is some(chosen) { return :go(chosen.feeder) }

  proof shyness_is_real(self, bird, mood, suitable)
  :stay(@hindrance(bird, mood, suitable))
}

// No bird is so timid that it starves in sight of food. From 7:54, one that has had nothing sets
// out if there's seed and a perch for it within 4 m of cover, and no bully or hawk to fear.
pub proof fn nobody_starves_for_shyness(seen: Outlook, bird: Bird, feeder: Size) {
  require feeder < seen.garden.feeders.size

  spec hung = seen.garden.feeders[feeder]

  require 54 * ticks_a_minute <= seen.tick <= last_tick
  require hung.handling_for(bird) is not none and seen.is_open_to(bird, feeder)
  require seen.garden.exposure(hung.spot) <= 40
  require seen.worst_bully(bird, feeder) is none and not seen.forecast.is_jumpy(seen.tick)

  claim seen.decide(bird, 0) is :go(_)

  mood = seen.mood(bird, 0)
  prove mood.hunger >= 96
  prove seen.pull(bird, mood, feeder) > 0
}

fn Outlook.is_open_to(self, bird: Bird, feeder: Size) -> Bool {
  require feeder < @garden.feeders.size

  @stock[feeder] > 0 and @perch_for(bird, feeder) is not none
}

fn Outlook.prospects(self, bird: Bird) -> List<Prospect> {
  claim every found in result { @prospect(bird, found.feeder) == found }
  claim every index in 0..@garden.feeders.size {
    if @prospect(bird, index) is some(found) {
      result.has(found)
    } else {
      @garden.feeders[index].handling_for(bird) is none
    }
  }

  var all = List<Prospect>()
  for index in 0..@garden.feeders.size {
    if @prospect(bird, index) is some(found) { all.push(found) }
  }

  all
}

// Of the things that keep a bird from the feeders, this finds the one that's nearest to success.
fn Outlook.hindrance(self, bird: Bird, mood: Mood, suitable: [Prospect]) -> Hindrance {
  proved require suitable.all(seen => seen.feeder < @garden.feeders.size)
  claim result is :too_exposed | :seed_gone | :afraid_of(_) | :no_perch
  claim if result == :too_exposed {
    every seen in suitable { not mood.dares(Prospect { ..seen, menace: 0 }) }
  }

  claim if result == :seed_gone and not suitable.is_empty() {
    any seen in suitable { seen.feeder < @stock.size and @stock[seen.feeder] <= 0 }
  }

  claim if result is :afraid_of(feared) { feared.is_bully() and feared.outranks(bird) }

  tempting = suitable.filter(prospect => mood.dares(Prospect { ..prospect, menace: 0 }))
  stocked = tempting.filter(prospect => @stock[prospect.feeder] > 0)
  best = stocked.max_by(prospect => mood.appeal(prospect)) else {
    has_food = suitable.any(prospect => @stock[prospect.feeder] > 0)
    return if has_food and tempting.is_empty() { :too_exposed } else { :seed_gone }
  }

  if not mood.dares(best) and @worst_bully(bird, best.feeder) is some((bully, _)) {
    :afraid_of(bully)
  } else {
    :no_perch
  }
}
