// What the book keeps of one morning, once it's over.
import crc
import json { Json }
import ./birds { Bird }
import ./clock { last_tick }
import ./feeders { Style }
import ./garden { Garden }
import ./meetings { Meeting }
import ./morning { Morning }
import ./seeds { Seed }
import ./station { Visit }

// One bird's morning at one feeder.
pub data Helping { style: Style, seed: Seed, visits: u16, seeds: u16 }

// One bird's whole morning. `gave_way_to` has a bird once for each time.
pub data Tally { bird: Bird, is_fed: Bool, helpings: List<Helping>, gave_way_to: List<Bird> }

// The garden is enough to play the morning again, and the checksum tells whether it came out the
// same. The first releases saved none.
pub data Entry { garden: Garden, tallies: List<Tally>, checksum: u32? = none }

// What the book lists of a morning, but doesn't save.
data Listing { visits: List<Visit>, meetings: List<Meeting>, seeds_left: List<Int> }
Listing is Json

fn checksum_of(played: Morning, met: [Meeting]) -> u32 {
  listing = Listing {
    visits: played.station.visits,
    meetings: met,
    seeds_left: played.station.stock,
  }

  crc.crc32(0, json.encode(listing))
}

pub fn Entry.new(of: Morning) -> Entry {
  claim result.garden == of.garden and result.checksum is not none
  claim result.tallies.size == Bird.all.size and every at, tally in result.tallies {
    Int(tally.bird) == at
      and tally.adds_up(of)
      and tally.is_fed == (of.percent_fed(tally.bird, last_tick) == 100)
  }

  met = meetings.during(of)
  tallies = Bird.all.map(bird => Tally(of, bird, met))
  Entry { garden: of.garden, tallies, checksum: checksum_of(of, met) }
}

// There's a helping for each feeder that the bird visited, with just its visits and seeds there.
spec fn Tally.adds_up(self, of: Morning) -> Bool {
  opaque
  visited = visited_before(of.garden.feeders.size, of.station.visits, @bird)
  @helpings.size == visited.size
    and every at, helping in @helpings { helping.counts(of, @bird, visited[at]) }
}

spec fn visited_before(end: Int, visits: [Visit], bird: Bird) -> [Int] {
  range_list(0, end).filter(index => visits.any(it => it.bird == bird and it.perch.feeder == index))
}

spec fn Helping.counts(self, of: Morning, bird: Bird, index: Int) -> Bool {
  opaque
  feeder = of.garden.feeders.get(index) else return false
  there = of.station.visits.filter(it => it.bird == bird and it.perch.feeder == index)
  @style == feeder.style
    and @seed == feeder.seed
    and @visits == there.size
    and @seeds == there.sum(it => it.seeds)
}

fn Tally.new(of: Morning, bird: Bird, met: [Meeting]) -> Tally {
  claim result.bird == bird and result.adds_up(of)
  claim result.is_fed == (of.percent_fed(bird, last_tick) == 100)

  var helpings = List<Helping>()
  for index, feeder in of.garden.feeders {
    spec visited = visited_before(index, of.station.visits, bird)

    invariant helpings.size == visited.size
    invariant every at, helping in helpings { helping.counts(of, bird, visited[at]) }

    visits = of.station.visits.filter(visit => visit.bird == bird and visit.perch.feeder == index)
    prove visited_before(index + 1, of.station.visits, bird)
      == if visits.is_empty() { visited } else { visited + [index] }
    if visits.is_empty() { continue }
    helping = Helping {
      style: feeder.style,
      seed: feeder.seed,
      visits: u16(visits.size),
      seeds: u16(visits.sum(visit => visit.seeds)),
    }

    prove helping.counts(of, bird, index)
    helpings.push(helping)
  }

  gave_way_to = met.filter(it => it.bird == bird and it.kind != :just_missed).map(it => it.other)
  Tally { bird, is_fed: of.percent_fed(bird, last_tick) == 100, helpings, gave_way_to }
}

pub fn Entry.has_fed(self, bird: Bird) -> Bool {
  @tallies.any(tally => tally.bird == bird and tally.is_fed)
}

pub fn Entry.hungry(self) -> List<Bird> { Bird.all.filter(bird => not @has_fed(bird)) }

// Whether this is the morning that the entry was written from.
pub fn Entry.records(self, played: Morning) -> Bool {
  again = Entry(played)
  @tallies == again.tallies and (@checksum is none or @checksum == again.checksum)
}
