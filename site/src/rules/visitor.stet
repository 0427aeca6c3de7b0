// One bird's morning: waiting in cover, flying out, feeding and flying back.
import random { Rng }
import ./birds { Bird }
import ./choice { Mood }
import ./clock { last_tick, ticks_a_minute }
import ./garden { Garden }
import ./outlook { Decision, Hindrance, Outlook, never_refilled }
import ./perches { Perch, Perches }
import ./spot { Spot, spruce }
import ./station { Ending, Snapshot, Station }
import ./weather { Forecast }

// Everyone leaves the feeders in time to be back in cover when the morning ends.
const closing_tick = last_tick - 15

// From this tick on, a bird in cover stays there.
pub const last_departure = closing_tick - 15

pub type Place = cover(Spot) | perch(Perch)

pub type Errand = to_feed | after_visit(Ending) | turned_back(by: Bird?)

pub data Flight { from: Place, to: Place, left: Int, arrives: Int, errand: Errand }

// A bird keeps the mood that it landed in, so it doesn't lose its nerve with each seed that it
// eats.
pub data Bout { perch: Perch, mood: Mood, next_seed: Int, ends: Int }

// A bird in cover with no hindrance is just resting.
pub data Wait { cover: Spot, until: Int, hindrance: Hindrance? = none }

pub type Activity = waiting(Wait) | flying(Flight) | feeding(Bout)

// `eaten` is in units of energy.
pub data Visitor { bird: Bird, activity: Activity, eaten: Size = 0 }

// All that the birds share.
pub type World {
  pub readonly garden: Garden,
  pub readonly forecast: Forecast,
  pub readonly station: Station,
  rng: Rng,
}
  claim @station.stands_in(@garden)

pub fn World.new(garden: Garden, day: Size) -> World {
  station = Station(garden.feeders.map(feeder => feeder.capacity()))
  World { garden, forecast: weather.forecast(day), station, rng: random.new(day) }
}

// What holds between ticks. The flock has each bird once, in pecking order.
pub spec fn World.hosts(self, flock: [Visitor]) -> Bool {
  flock.size == Bird.all.size and every at, visitor in flock {
    Int(visitor.bird) == at
      and visitor.belongs_in(self)
      and visitor.is_on_time(@station.now())
      and visitor.eaten == @fed(visitor.bird)
      and visitor.is_honest(@garden, @forecast, @station.stock)
      and visitor.perch() == @station.perches.perch_of(visitor.bird)
  }
}

// Turns go by rank, so a bird that loses its perch takes off in that same tick.
pub fn World.play_tick(edit self, edit flock: [Visitor]) {
  proved require @hosts(flock) and @station.now() <= last_tick
  claim @hosts(flock) and @follows(old self)
  claim identical(
    @station.film,
    old @station.film + [Snapshot { perches: @station.perches, stock: @station.stock }],
  )
  claim every visitor in flock {
    visitor.eaten == @station.energy_taken(@garden, visitor.bird, old @station.now())
  }

  for at in 0..flock.size {
    invariant @follows(old self) and identical(@station.film, old @station.film)
    invariant every visitor in flock { visitor.eaten == @fed(visitor.bird) }
    invariant every visitor in flock { visitor.is_honest(@garden, @forecast, @station.stock) }
    invariant every i, visitor in flock { Int(visitor.bird) == i and visitor.belongs_in(self) }
    invariant every i, visitor in flock {
      visitor.is_on_time(@station.now() + (if i < at { 1 } else { 0 }))
    }

    invariant every i, visitor in flock {
      visitor.perch() == @station.perches.perch_of(visitor.bird)
        or (i >= at and visitor.ousted_by(@station.perches) is some(rival) and Int(rival) < at)
    }

    flock[at].take_turn(edit self)
  }

  @station.end_tick()
}

fn World.outlook(self) -> Outlook {
  Outlook {
    garden: @garden,
    perches: @station.perches,
    stock: @station.stock,
    forecast: @forecast,
    tick: @station.now(),
  }
}

spec fn World.has(self, place: Place) -> Bool {
  if place is :perch(perch) { perch.feeder < @garden.feeders.size }
}

fn World.spot_of(self, place: Place) -> Spot {
  proved require @has(place)

  match place {
    :cover(at) => at
    :perch(perch) => @garden.feeders[perch.feeder].spot
  }
}

// A number from `low` to `high`. Saved mornings are played again from their day, and Stet promises
// that `below` gives the same numbers in later releases, which it doesn't of `between`.
fn draw(edit rng: Rng, low: u8, high: u8) -> Int {
  require low <= high

  low + rng.below(Int(high) - low + 1)
}

// The flock at dawn, asleep in the spruce.
pub fn World.roost(edit self) -> List<Visitor> {
  proved require identical(@station, Station(@station.filled))
  claim @hosts(result) and identical(self, World { ..old self, rng: @rng })

  var flock = List<Visitor>()
  for bird in Bird.all {
    until = draw(edit @rng, 1, 3 * ticks_a_minute)
    flock.push(Visitor { bird, activity: :waiting(Wait { cover: spruce, until }) })
  }

  flock
}

// The energy in all the seeds that a bird has taken so far.
spec fn World.fed(self, bird: Bird) -> Int { @station.energy_taken(@garden, bird, @station.now()) }

// The perch that a bird is on, or is making for, is one that it can use.
spec fn Visitor.belongs_in(self, world: World) -> Bool {
  match @activity {
    :waiting(_) => true
    :flying(flight) => if flight.to is :perch(aim) { world.garden.offers(@bird, aim) }
    :feeding(bout) => world.garden.offers(@bird, bout.perch)
  }
}

// The reason that a bird has for staying in cover, or for leaving an empty feeder.
pub spec fn Visitor.complaint(self) -> Hindrance? {
  match @activity {
    :waiting(wait) => wait.hindrance
    :flying(flight) if flight.errand == :after_visit(:feeder_empty) => :seed_gone
    else => none
  }
}

// A bird's complaint is true of the garden.
pub spec fn Visitor.is_honest(self, garden: Garden, forecast: Forecast, stock: [Int]) -> Bool {
  if @complaint() is some(why) { why.is_real(@bird, garden, forecast, stock) }
}

// The perch that the page draws this bird on.
pub spec fn Visitor.perch(self) -> Perch? {
  if @activity is :feeding(bout) { bout.perch } else { none }
}

// The bird that has just taken this one's perch, which it finds out on its own turn.
spec fn Visitor.ousted_by(self, perches: Perches) -> Bird? {
  if perches.perch_of(@bird) is none { perches.sitter(try @perch()) } else { none }
}

// Nobody has had more than a seed a tick, and nobody lands or stays on after closing time.
spec fn Visitor.is_on_time(self, tick: Int) -> Bool {
  0 <= @eaten <= 30 * tick and match @activity {
    :waiting(_) => true
    :flying(flight) => if flight.to is :perch(_) { tick <= flight.arrives < closing_tick }
    :feeding(_) => tick <= closing_tick
  }
}

// No turn changes the garden or the past, or adds a seed.
spec fn World.follows(self, before: World) -> Bool {
  @garden == before.garden
    and @forecast == before.forecast
    and never_refilled(before.station.stock, @station.stock)
    and every bird: Bird {
      every tick in 0..before.station.now() {
        @station.energy_taken(@garden, bird, tick)
          == before.station.energy_taken(@garden, bird, tick)
      }
    }
}

spec fn Visitor.is_following(self, decision: Decision) -> Bool {
  match decision {
    :go(feeder) =>
      @activity is :flying(flight) and flight.to is :perch(aim) and aim.feeder == feeder
    :stay(hindrance) => @activity is :waiting(wait) and wait.hindrance == hindrance
  }
}

fn Visitor.take_turn(edit self, edit world: World) {
  spec seen = (old world).outlook()
  proved require @belongs_in(world) and @is_on_time(seen.tick) and seen.tick <= last_tick
  proved require @is_honest(world.garden, world.forecast, seen.stock)
  proved require @perch() == seen.perches.perch_of(@bird) or @ousted_by(seen.perches) is not none
  claim @bird == old @bird and @belongs_in(world) and world.follows(old world)
  claim identical(world.station.film, old world.station.film)
  claim @is_on_time(seen.tick + 1) and @is_honest(world.garden, world.forecast, seen.stock)

  // A bird gains just the seeds that it takes, and no other bird gains any.
  claim world.fed(@bird) - (old world).fed(@bird) == @eaten - old @eaten
  claim every other: Bird { other == @bird or world.fed(other) == (old world).fed(other) }

  // It ends up where the station has it, and has moved nobody but the bird whose perch it took.
  claim @perch() == world.station.perches.perch_of(@bird)
  claim world.station.perches.only_yielded_to(@bird, seen.perches)

  // A bird that has rested decides by what it has eaten itself, and does as it has decided.
  claim if old @activity is :waiting(rest) {
    if rest.until <= seen.tick < last_departure {
      @is_following(seen.decide(@bird, @eaten))
    } else {
      self == old self
    }
  }

  // On a perch, it goes by the hunger that it landed with.
  claim if @activity is :feeding(meal) {
    meal.mood
      == if old @activity is :feeding(earlier) { earlier.mood } else { seen.mood(@bird, @eaten) }
  }

  now = world.station.now()
  match copy @activity {
    :waiting(wait) => if now >= wait.until { @look_out(wait.cover, edit world) }
    :flying(flight) => if now >= flight.arrives { @arrive(flight, edit world) }
    :feeding(bout) => @feed(bout, edit world)
  }
}

fn Visitor.look_out(edit self, cover: Spot, edit world: World) {
  now = world.station.now()
  if now >= last_departure { return }

  until = now + draw(edit world.rng, 3, 8)
  outlook = world.outlook()
  match outlook.decide(@bird, @eaten) {
    :stay(hindrance) => @activity = :waiting(Wait { cover, until, hindrance })
    :go(feeder) => {
      perch = outlook.perch_for(@bird, feeder) else panic("a bird chose a feeder with no perch")
      @fly(:cover(cover), :perch(perch), :to_feed, world)
    }
  }
}

fn Visitor.arrive(edit self, flight: Flight, edit world: World) {
  proved require @activity == :flying(flight) and @belongs_in(world)

  match flight.to {
    :perch(perch) => @try_to_land(perch, edit world)
    :cover(cover) => {
      rest =
        draw(edit world.rng, 10, if flight.errand == :after_visit(:had_enough) { 40 } else { 20 })
      @activity = :waiting(Wait { cover, until: world.station.now() + rest })
    }
  }
}

// Things may have changed at the feeder since the bird set out.
fn Visitor.try_to_land(edit self, aim: Perch, edit world: World) {
  proved require world.garden.offers(@bird, aim)

  now = world.station.now()
  ends = now + draw(edit world.rng, 18, 30) * (if @bird.is_bully() { 2 } else { 1 })
  outlook = world.outlook()
  mood = outlook.mood(@bird, @eaten)
  if world.forecast.is_hawk_overhead(now) { return @retreat(aim, :turned_back(none), world) }
  if @frightened_by(outlook, mood, aim.feeder) is some(bully) {
    return @retreat(aim, :turned_back(bully), world)
  }

  perch = outlook.perch_for(@bird, aim.feeder) else aim
  if world.station.land(@bird, perch) {
    @activity = :feeding(Bout { perch, mood, next_seed: now + 1, ends })
  } else {
    @retreat(aim, :turned_back(world.station.perches.sitter(perch)), world)
  }
}

fn Visitor.frightened_by(self, outlook: Outlook, mood: Mood, feeder: Size) -> Bird? {
  proved require feeder < outlook.garden.feeders.size

  (bully, _) = try outlook.worst_bully(@bird, feeder)
  if mood.dares(try outlook.prospect(@bird, feeder)) { none } else { bully }
}

fn Visitor.feed(edit self, bout: Bout, edit world: World) {
  proved require world.garden.offers(@bird, bout.perch) and @eaten <= 30 * last_tick

  now = world.station.now()
  if @reason_to_leave(bout, world.outlook()) is some(ending) {
    world.station.leave(@bird, ending)
    @retreat(bout.perch, :after_visit(ending), world)
  } else if now >= bout.next_seed and world.station.take_seed(@bird) {
    feeder = world.garden.feeders[bout.perch.feeder]
    handling = feeder.handling_for(@bird) else panic("a bird chose a feeder that it can't use")
    @eaten += feeder.seed.energy
    @activity = :feeding(Bout { ..bout, next_seed: now + handling })
  }
}

fn Visitor.reason_to_leave(self, bout: Bout, outlook: Outlook) -> Ending? {
  proved require outlook.garden.offers(@bird, bout.perch)

  if outlook.perches.sitter(bout.perch) is some(sitter) and sitter != @bird {
    return :yielded_to(sitter)
  }

  if outlook.forecast.is_hawk_overhead(outlook.tick) { return :hawk }
  if @frightened_by(outlook, bout.mood, bout.perch.feeder) is some(bully) {
    return :scared_by(bully)
  }

  if outlook.tick >= closing_tick { return :morning_over }

  // Nothing else makes a bird go before it has finished the seed that it's opening.
  if outlook.tick < bout.next_seed { return none }
  if outlook.stock[bout.perch.feeder] == 0 { return :feeder_empty }
  is_full = outlook.mood(@bird, @eaten).hunger == 0
  if is_full or outlook.tick >= bout.ends { :had_enough } else { none }
}

// A bully goes home to the spruce, unless a hawk gives it no time. The rest go to the nearest
// cover.
fn Visitor.retreat(edit self, from: Perch, errand: Errand, world: World) {
  proved require world.has(:perch(from))

  goes_home = @bird.is_bully() and not world.forecast.is_hawk_overhead(world.station.now())
  cover = if goes_home { spruce } else { world.garden.nearest_cover(world.spot_of(:perch(from))) }
  @fly(:perch(from), :cover(cover), errand, world)
}

fn Visitor.fly(edit self, from: Place, to: Place, errand: Errand, world: World) {
  proved require world.has(from) and world.has(to)

  left = world.station.now()
  ticks = 3 + world.spot_of(from).distance(world.spot_of(to)) / 14
  @activity = :flying(Flight { from, to, left, arrives: left + ticks, errand })
}
