import ./garden { Garden }
import ./perches { Perch }

fn visit(bird: Bird, feeder: Size, from: Size, to: Size) -> Visit {
  Visit { bird, perch: Perch { feeder, slot: 0 }, from, to, seeds: 1, ending: :had_enough }
}

test "a near miss is at the same feeder, within ten seconds, with no overlap" {
  gone = visit(:penny, 0, 5, 10)
  expect near_misses([gone, visit(:pip, 0, 12, 20)]).map(it => it.story())
    == ["Pip just missed Penny"]
  expect near_misses([gone, visit(:pip, 0, 13, 20)]) == []
  expect near_misses([gone, visit(:pip, 0, 9, 20)]) == []
  expect near_misses([gone, visit(:pip, 1, 12, 20)]) == []
}

test "every near meeting can be seen in the film" (layout: Garden, day: u8) {
  played = Morning(layout, day)
  film = played.station.film
  for meeting in during(played) {
    Meeting { tick, feeder, bird, other, kind } = meeting
    (before, after) = (film[tick - 1].perches, film[tick].perches)
    expect bird != other
    if kind == :just_missed {
      expect before.perch_of(bird) is none and after.perch_of(bird)?.feeder == feeder
      expect before.perch_of(other) is none and after.perch_of(other) is none
      expect film[tick - 3..tick].any(it => it.perches.perch_of(other)?.feeder == feeder)
    } else {
      expect other.outranks(bird)
      expect after.perch_of(bird) is none and after.perch_of(other) is not none
      expect (before.perch_of(bird)?.feeder == feeder) == (kind != :turned_back)
      expect (before.perch_of(bird) == after.perch_of(other)) == (kind == :yielded)
    }
  }
}

test "each flight to a feeder ends in a visit, or in turning back" (layout: Garden, bird: Bird) {
  // There's no hawk on the first day.
  played = Morning(layout, 1)
  flights = List.filled_by(last_tick, tick => tick).count(tick => {
    played.visitor(bird, tick).activity is :flying(flight)
      and flight.left == tick
      and flight.errand == :to_feed
  })

  expect flights
    == played.station.visits.count(it => it.bird == bird)
      + during(played).count(it => it.bird == bird and it.kind == :turned_back)
}
