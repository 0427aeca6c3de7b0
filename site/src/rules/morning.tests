import ./samples { feeder, kind_garden }
import ./spot { Spot }

test "Pip goes hungry in the first garden" {
  expect Morning(Garden.first(), 1).percent_fed(:pip, last_tick) < 100
}

test "all twelve can be fed on every day of the week" {
  morning = Morning(kind_garden(), each(1..8))
  expect Bird.all.filter(bird => morning.percent_fed(bird, last_tick) < 100) == []
}

test "an empty garden has no visits" {
  expect Morning(Garden {}, 1).visits_until(last_tick).is_empty()
}

test "a brush pile is enough to get Pip to a tube that she otherwise hardly dares" {
  bare = Garden { feeders: [feeder(100, 30, :tube, :safflower)] }
  sheltered = Garden { ..bare, brush_piles: [Spot { x: 116, y: 30 }] }
  expect Morning(bare, 1).percent_fed(:pip, last_tick) < 20
  expect Morning(sheltered, 1).percent_fed(:pip, last_tick) > 75
}

test "the feeders are deserted while the hawk is over" {
  film = Morning(kind_garden(), 5).station.film
  expect film[239].perches.stays.size > 0
  expect film[240..276].all(snapshot => snapshot.perches.stays.size == 0)
}

test "a morning can be watched again" (garden: Garden, day: u8) {
  expect Morning(garden, day).flocks == Morning(garden, day).flocks
}

test "the book has every moment on a perch, and all that each bird ate" (garden: Garden, day: u8) {
  morning = Morning(garden, day)
  for bird in Bird.all {
    visits = morning.visits_until(last_tick).filter(visit => visit.bird == bird)
    ticks_seen = morning.station.film.count(snapshot => snapshot.perches.stays.has(bird))
    expect visits.sum(visit => Int(visit.to) - visit.from) == ticks_seen
    expect visits.sum(visit => visit.seeds * garden.feeders[visit.perch.feeder].seed.energy)
      == morning.visitor(bird, last_tick).eaten
  }
}

test "a bird only visits perches that it can use, at its beak's pace" (garden: Garden, day: u8) {
  for visit in Morning(garden, day).visits_until(last_tick) {
    visited = garden.feeders[visit.perch.feeder]
    handling = visited.handling_for(visit.bird) else panic("it can't eat there")
    expect visit.perch.slot < visited.style.perches

    // A bird that's interrupted carries off the seed that it was opening.
    opened = if visit.ending is :had_enough { visit.seeds } else { visit.seeds - 1 }
    expect opened * handling <= visit.to - visit.from
    if visit.ending is :yielded_to(other) | :scared_by(other) { expect other.outranks(visit.bird) }
  }
}

test "at each tick, a feeder loses just what the birds on it gain" (garden: Garden, day: u8) {
  morning = Morning(garden, day)
  film = morning.station.film
  for tick in 1..=last_tick {
    var expected = copy film[tick - 1].stock
    for bird in Bird.all {
      now = morning.visitor(bird, tick)
      perch = film[tick].perches.perch_of(bird)
      expect perch == (if now.activity is :feeding(bout) { some(bout.perch) } else { none })
      if now.eaten > morning.visitor(bird, tick - 1).eaten {
        expected[perch?.feeder else panic("it ate without a perch")] -= 1
      }
    }

    expect film[tick].stock == expected
  }
}
