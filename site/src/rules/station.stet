// The feeding station's perches, its seed and its record of visits. Birds can only change these by
// the calls here, so the claims hold however the birds behave.
import ./birds { Bird }
import ./garden { Garden }
import ./perches { Perch, Perches, Stay }

// Why a bird left its perch.
pub type Ending =
  | had_enough
  | feeder_empty
  | scared_by(Bird)
  | yielded_to(Bird)
  | hawk
  | morning_over

// The bird was on the perch from the tick `from`, and had gone by the tick `to`.
pub data Visit { bird: Bird, perch: Perch, from: Size, to: Size, seeds: Int, ending: Ending }

// The station as it was at one tick. `stock` has the seeds that are left in each feeder.
pub data Snapshot { perches: Perches, stock: List<Int> }

// `film` has a snapshot for each tick so far, and is what the page draws.
pub type Station {
  pub readonly filled: List<Int>,
  pub readonly stock: List<Int>,
  pub readonly perches: Perches,
  pub readonly film: List<Snapshot>,
  pub readonly visits: List<Visit>,
}
  // Every seed that a bird has taken is missing from that feeder, and no other seed is.
  claim @stock.size == @filled.size
  claim every feeder in 0..@stock.size {
    @stock[feeder] >= 0
      and @filled[feeder] - @stock[feeder]
        == @visits.sum(visit => if visit.perch.feeder == feeder { visit.seeds } else { 0 })
          + @perches.stays.values()
            .sum(stay => if stay.perch.feeder == feeder { stay.seeds } else { 0 })
  }
  claim @visits.all(visit => visit.seeds >= 0) and @perches.stays.all((_, stay) => stay.seeds >= 0)
  // Every visit happened: the film shows that bird on that perch, for all of that time.
  claim every visit in @visits {
    visit.from < visit.to and shows(@film, visit.bird, visit.perch, visit.from, visit.to)
  }
  claim every bird, stay in @perches.stays {
    shows(@film, bird, stay.perch, stay.since, @film.size)
      and (stay.since < @film.size or stay.seeds == 0)
  }
  // No time on a perch is counted twice: a bird's next visit starts after its last one has ended.
  claim every at, later in @visits {
    every earlier in @visits[..at] { earlier.bird != later.bird or earlier.to <= later.from }
  }
  claim every visit in @visits {
    if @perches.stays.get(visit.bird) is some(stay) { visit.to <= stay.since }
  }
  // No time on a perch is left out: it's part of a visit that's recorded, or that's still going on.
  claim every tick, snapshot in @film {
    every bird, _ in snapshot.perches.stays {
      (any visit in @visits { visit.bird == bird and visit.from <= tick < visit.to })
        or (@perches.stays.get(bird) is some(stay) and stay.since <= tick)
    }
  }

spec fn shows(film: [Snapshot], bird: Bird, perch: Perch, from: Int, to: Int) -> Bool {
  0 <= from <= to <= film.size
    and every tick in from..to { film[tick].perches.perch_of(bird) == perch }
}

// Two lines of the book that overlap in time are for different birds, on different perches.
pub proof fn visits_never_clash(station: Station, one: Size, other: Size) {
  require one != other and one < station.visits.size and other < station.visits.size

  spec a = station.visits[one]
  spec b = station.visits[other]
  claim if a.from <= b.from < a.to { a.bird != b.bird and a.perch != b.perch }
}

// Each feeder was full at dawn, and birds have only ever sat where the garden has room for them.
pub spec fn Station.stands_in(self, garden: Garden) -> Bool {
  @filled == garden.feeders.map(feeder => feeder.capacity())
    and (every bird, stay in @perches.stays { garden.offers(bird, stay.perch) })
    and (every visit in @visits { garden.offers(visit.bird, visit.perch) })
    and every snapshot in @film {
      every bird, stay in snapshot.perches.stays { garden.offers(bird, stay.perch) }
    }
}

// The energy in the seeds that a bird had taken by a tick, on the visits that were over and the one
// that it was in the middle of.
pub spec fn Station.energy_taken(self, garden: Garden, bird: Bird, tick: Size) -> Int {
  opaque
  stay = (@film.get(tick)?.perches else @perches).stays.get(bird)
  unfinished = if stay is some(it) { it.seeds * garden.energy_at(it.perch) } else { 0 }
  unfinished + @visits.sum(it => {
    if it.bird == bird and it.to <= tick { it.seeds * garden.energy_at(it.perch) } else { 0 }
  })
}

// No bird has gained or lost a seed, now or in the past.
spec fn Station.has_fed_as(self, before: Station) -> Bool {
  every garden: Garden {
    every bird: Bird {
      every tick: Size {
        @energy_taken(garden, bird, tick) == before.energy_taken(garden, bird, tick)
      }
    }
  }
}

pub fn Station.new(filled: [Int]) -> Station {
  require filled.all(seeds => seeds >= 0)

  Station { filled, stock: filled, perches: Perches(), film: [], visits: [] }
}

pub fn Station.now(self) -> Size { @film.size }

pub fn Station.end_tick(edit self) {
  claim identical(@film, old @film + [Snapshot { perches: @perches, stock: @stock }])
  claim @has_fed_as(old self)
  claim every garden: Garden {
    every bird: Bird {
      @energy_taken(garden, bird, @now()) == @energy_taken(garden, bird, old @now())
    }
  }

  @film.push(Snapshot { perches: @perches, stock: @stock })
}

// Lands a bird on a perch, if that's free or its sitter is of a lower rank.
pub fn Station.land(edit self, bird: Bird, perch: Perch) -> Bool {
  claim result == ((old @perches).is_open_to(bird, perch) and (old @perches).perch_of(bird) is none)
  claim if result { @perches.perch_of(bird) == perch } else { identical(self, old self) }

  // Nobody is ever moved by a bird of a lower rank.
  claim every other: Bird {
    if other.outranks(bird) { @perches.perch_of(other) == (old @perches).perch_of(other) }
  }

  claim @perches.only_yielded_to(bird, old @perches)
  claim @has_fed_as(old self)

  if @perches.perch_of(bird) is not none { return false }
  if @perches.sitter(perch) is some(other) {
    if not bird.outranks(other) { return false }
    @leave(other, :yielded_to(bird))
  }

  @perches.seat(bird, Stay { perch, since: @film.size })
  true
}

// A bird can take a seed once it has sat for a tick, if its feeder has any left.
pub fn Station.take_seed(edit self, bird: Bird) -> Bool {
  proved require if @perches.perch_of(bird) is some(own) { own.feeder < @stock.size }
  claim never panics
  claim if (old @perches).stays.get(bird) is some(seated) {
    result == (seated.since < @film.size and (old @stock)[seated.perch.feeder] > 0)
  }

  claim every feeder in 0..@stock.size {
    is_source = result and @perches.perch_of(bird)?.feeder == feeder
    @stock[feeder] == (old @stock)[feeder] - (if is_source { 1 } else { 0 })
  }

  // The seed goes to this bird, and to no other.
  claim every garden: Garden {
    every other: Bird {
      every tick: Size {
        is_gainer = result and other == bird and tick >= @film.size
        gain = if is_gainer and @perches.perch_of(bird) is some(perch) {
          garden.energy_at(perch)
        } else {
          0
        }

        @energy_taken(garden, other, tick) == (old self).energy_taken(garden, other, tick) + gain
      }
    }
  }

  claim if result { @perches.perch_of(bird) is not none } else { identical(self, old self) }

  stay = copy @perches.stays.get(bird) else return false
  if stay.since == @film.size or @stock[stay.perch.feeder] == 0 { return false }
  @stock[stay.perch.feeder] -= 1
  @perches.seat(bird, Stay { ..stay, seeds: stay.seeds + 1 })
  true
}

pub fn Station.leave(edit self, bird: Bird, ending: Ending) {
  claim @perches.perch_of(bird) is none
  claim @has_fed_as(old self)
  claim every other: Bird {
    other == bird or @perches.perch_of(other) == (old @perches).perch_of(other)
  }

  stay = @perches.vacate(bird) else return

  // A bird that lands and goes within one tick is never seen, so that isn't a visit.
  if stay.since == @film.size { return }
  @visits.push(Visit {
    bird,
    perch: stay.perch,
    from: stay.since,
    to: @film.size,
    seeds: stay.seeds,
    ending,
  })
}
