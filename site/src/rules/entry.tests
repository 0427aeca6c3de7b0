import ./samples { feeder, kind_garden }
import ./spot { Spot }

test "an entry counts each visit and each missing seed once" (layout: Garden, day: u8) {
  played = Morning(layout, day)
  helpings = Entry(played).tallies.flat_map(tally => tally.helpings)
  expect helpings.sum(it => Int(it.visits)) == played.station.visits.size
  expect helpings.sum(it => Int(it.seeds))
    == played.station.filled.sum() - played.station.stock.sum()
}

test "a bird has only ever given way to a higher rank" (layout: Garden) {
  for tally in Entry(Morning(layout, 1)).tallies {
    expect tally.gave_way_to.all(other => other.outranks(tally.bird))
  }
}

// Three feeders of one seed, at different distances from cover.
fn garden_of(seed: Seed) -> Garden {
  Garden {
    feeders: [
      feeder(22, 2, :tube, seed),
      feeder(56, 20, :hopper, seed),
      feeder(100, 20, :tray, seed),
    ],
    brush_piles: [Spot { x: 80, y: 20 }],
  }
}

// People's books hold checksums like these. If one changes, so do mornings that have been saved,
// which can then no longer be watched. Only change the numbers if that's a price worth paying.
test "every seed, in every weather, gives the morning that it always has" {
  checksums = List.filled_by(21, i => {
    layout = if i < 7 { kind_garden() } else { garden_of(Seed.all[i % 6]) }
    Entry(Morning(layout, i + 1)).checksum else panic("a new entry has a checksum")
  })

  expect checksums == [
    1243853903, 2959766461, 1354211184, 14751466, 3516366393, 1050580106, 3279056626, 3220932761,
    2985280695, 1890202821, 1913745262, 2674367514, 3304723666, 2948501498, 676312204, 1553532054,
    4279891688, 249906455, 1680818731, 3524728783, 1054006801,
  ]
}
