import ./clock { last_tick }
import ./entry { Entry, Helping, Tally }
import ./garden { Garden }
import ./meetings
import ./morning { Morning }

fn pips_morning(is_fed: Bool, helping: Helping, gave_way_to: [Bird]) -> Entry {
  Entry {
    garden: Garden {},
    tallies: [Tally { bird: :pip, is_fed, helpings: [helping], gave_way_to }],
  }
}

test "a profile adds up every morning, and a few peanuts count for more than a lot of nyjer" {
  kept = Journal {
    entries: [
      pips_morning(true, Helping { style: :tray, seed: :peanuts, visits: 2, seeds: 11 }, [
        :quiff, :admiral,
      ]),
      pips_morning(false, Helping { style: :tube, seed: :nyjer, visits: 7, seeds: 50 }, [:quiff]),
    ],
  }

  expect Profile(kept, :pip) == Profile {
    visits: 9,
    breakfasts: 1,
    favorite_seed: :peanuts,
    favorite_style: :tube,
    nemesis: :quiff,
  }

  expect Profile(kept, :soot) == Profile {
    visits: 0,
    breakfasts: 0,
    favorite_seed: none,
    favorite_style: none,
    nemesis: none,
  }
}

test "a profile is what the visits of its mornings add up to" (first: Garden, second: Garden) {
  watched = [Morning(first, 1), Morning(second, 2)]
  kept = Journal { entries: watched.map(played => Entry(played)) }
  met = watched.flat_map(played => meetings.during(played))
  for bird in Bird.all {
    var by_seed = [0; 6], by_style = [0; 3], by_rival = [0; 12]
    for played in watched {
      for visit in played.station.visits.filter(it => it.bird == bird) {
        visited = played.garden.feeders[visit.perch.feeder]
        by_seed[Int(visited.seed)] += visit.seeds * visited.seed.energy
        by_style[Int(visited.style)] += 1
      }
    }

    for meeting in met.filter(it => it.bird == bird) {
      if meeting.kind is :yielded | :scared | :turned_back { by_rival[Int(meeting.other)] += 1 }
    }

    expect Profile(kept, bird) == Profile {
      visits: by_style.sum(),
      breakfasts: watched.count(played => played.percent_fed(bird, last_tick) == 100),
      favorite_seed: highest(by_seed).map(at => Seed.all[at]),
      favorite_style: highest(by_style).map(at => Style.all[at]),
      nemesis: highest(by_rival).map(at => Bird.all[at]),
    }
  }
}

// The first of the highest scores, unless they're all 0.
fn highest(scores: [Int]) -> Int? {
  scores.find_where(score => score > 0 and scores.all(other => other <= score))
}
