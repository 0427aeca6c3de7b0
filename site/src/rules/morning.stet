// A whole morning, which is worked out before it's shown. The same garden on the same day always
// gives the same morning, so any moment of it can be watched again.
import ./birds { Bird }
import ./clock { last_tick }
import ./garden { Garden }
import ./outlook { Outlook, breakfast }
import ./station { Snapshot, Station, Visit }
import ./visitor { Visitor, World }
import ./weather { Forecast }

pub type Morning {
  pub readonly day: Size,
  pub readonly garden: Garden,
  pub readonly forecast: Forecast,
  pub readonly station: Station,
  // What each bird was doing at each tick.
  flocks: List<List<Visitor>>,
}
  claim @station.stands_in(@garden)
  claim @forecast == weather.forecast(@day)
  claim @flocks.size == last_tick + 1 and agree(@flocks, @station.film)
  claim have_eaten_what_they_took(@flocks, @station, @garden)
  claim are_honest(@flocks, @garden, @forecast, @station.stock)
  // Every visit is over by 8:00.
  claim every bird: Bird { @station.perches.perch_of(bird) is none }

// At each tick, the birds that the page draws are on just the perches that the film has them on.
spec fn agree(flocks: [List<Visitor>], film: [Snapshot]) -> Bool {
  flocks.size == film.size and every tick, flock in flocks {
    flock.size == Bird.all.size and every at, visitor in flock {
      Int(visitor.bird) == at and visitor.perch() == film[tick].perches.perch_of(visitor.bird)
    }
  }
}

// At each tick, a bird's breakfast is just the seeds that it has taken.
spec fn have_eaten_what_they_took(
  flocks: [List<Visitor>],
  station: Station,
  garden: Garden,
) -> Bool {
  every tick, flock in flocks {
    every visitor in flock {
      visitor.eaten == station.energy_taken(garden, visitor.bird, tick)
        and 0 <= visitor.eaten <= 30 * (tick + 1)
    }
  }
}

// Whatever has held a bird back is true of the garden, with this much seed left.
spec fn are_honest(
  flocks: [List<Visitor>],
  garden: Garden,
  forecast: Forecast,
  stock: [Int],
) -> Bool {
  every flock in flocks {
    every visitor in flock { visitor.is_honest(garden, forecast, stock) }
  }
}

pub fn Morning.new(garden: Garden, day: Size) -> Morning {
  claim result.garden == garden and result.day == day
  claim never panics

  var world = World(garden, day)
  var flock = world.roost()
  var flocks = List<List<Visitor>>()
  for tick in 0..last_tick + 1 {
    invariant flocks.size == tick and agree(flocks, world.station.film)
    invariant have_eaten_what_they_took(flocks, world.station, garden)
    invariant world.hosts(flock)
      and world.garden == garden
      and world.forecast == weather.forecast(day)

    invariant are_honest(flocks, garden, world.forecast, world.station.stock)

    world.play_tick(edit flock)
    flocks.push(flock)
  }

  prove every bird: Bird {
    flock[Int(bird)].bird == bird and world.station.perches.perch_of(bird) is none
  }

  Morning { day, garden, forecast: world.forecast, station: world.station, flocks }
}

pub fn Morning.visitor(self, bird: Bird, tick: Int) -> Visitor {
  require 0 <= tick <= last_tick
  claim result.bird == bird and result.is_honest(@garden, @forecast, @station.stock)
  claim result.perch() == @station.film[tick].perches.perch_of(bird)
  claim result.eaten == @station.energy_taken(@garden, bird, tick)
  claim 0 <= result.eaten <= 30 * (tick + 1)

  @flocks[tick][Int(bird)]
}

pub fn Morning.outlook(self, tick: Int) -> Outlook {
  Outlook {
    garden: @garden,
    perches: @station.film[tick].perches,
    stock: @station.film[tick].stock,
    forecast: @forecast,
    tick,
  }
}

// How much of its breakfast a bird has had by this tick. It's only 100 when that's complete.
pub fn Morning.percent_fed(self, bird: Bird, tick: Int) -> Int {
  spec taken = @station.energy_taken(@garden, bird, tick)
  spec needed = bird.appetite * @forecast.weather.appetite_percent / 100
  claim result == if taken >= needed { 100 } else { 100 * taken / needed }
  claim (result == 100) == (taken >= needed)

  min(100, 100 * @visitor(bird, tick).eaten / breakfast(bird, @forecast.weather))
}

// A visit goes in the book when it's over, so the book never gets ahead of the window.
pub fn Morning.visits_until(self, tick: Int) -> List<Visit> {
  claim every visit in result { @station.visits.has(visit) and visit.to <= tick }
  claim every visit in @station.visits { visit.to > tick or result.has(visit) }

  @station.visits.filter(visit => visit.to <= tick)
}
