fn pips_morning(is_fed: Bool, helping: Helping, gave_way_to: [Bird]) -> Entry {
  Entry {
    garden: Garden {},
    tallies: [Tally { bird: :pip, is_fed, helpings: [helping], gave_way_to }],
  }
}

test "a profile adds up every morning, and a few peanuts count for more than a lot of nyjer" {
  kept = Journal {
    entries: [
      pips_morning(true, Helping { style: :tray, seed: :peanuts, visits: 2, seeds: 11 }, [
        :quiff, :admiral,
      ]),
      pips_morning(false, Helping { style: :tube, seed: :nyjer, visits: 7, seeds: 50 }, [:quiff]),
    ],
  }

  expect kept.profile(:pip) == Profile {
    visits: 9,
    breakfasts: 1,
    favorite_seed: :peanuts,
    favorite_style: :tube,
    nemesis: :quiff,
  }

  expect kept.profile(:soot) == Profile {
    visits: 0,
    breakfasts: 0,
    favorite_seed: none,
    favorite_style: none,
    nemesis: none,
  }
}

test "an entry counts each visit and each missing seed once" (layout: Garden, day: u8) {
  played = Morning(layout, day)
  helpings = Entry(played).tallies.flat_map(tally => tally.helpings)
  expect helpings.sum(it => Int(it.visits)) == played.station.visits.size
  expect helpings.sum(it => Int(it.seeds))
    == played.station.filled.sum() - played.station.stock.sum()
}

test "a bird has only ever given way to a higher rank" (layout: Garden) {
  for tally in Entry(Morning(layout, 1)).tallies {
    expect tally.gave_way_to.all(other => other.outranks(tally.bird))
  }
}
