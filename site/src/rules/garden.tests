test "exposure is the distance to the spruce, until a brush pile is nearer" {
  at = Spot { x: 46, y: 32 }
  expect Garden {}.exposure(at) == 50
  expect Garden { brush_piles: [Spot { x: 120, y: 32 }] }.exposure(at) == 50
  expect Garden { brush_piles: [Spot { x: 66, y: 32 }, Spot { x: 16, y: 32 }] }.exposure(at) == 20
}

test "a piece can be nudged, but not put on top of another or in the spruce" {
  tray = Feeder { spot: Spot { x: 68, y: 26 }, style: :tray, seed: :sunflower }
  var garden = Garden { feeders: [tray], brush_piles: [Spot { x: 100, y: 26 }] }
  garden.move(:feeder(0), Spot { x: 69, y: 26 })
  garden.move(:feeder(0), Spot { x: 85, y: 26 })
  garden.move(:feeder(0), Spot { x: 10, y: 5 })
  expect garden.spot_of(:feeder(0)) == Spot { x: 69, y: 26 }
  garden.move(:feeder(0), Spot { x: 84, y: 26 })
  expect garden.spot_of(:feeder(0)) == Spot { x: 84, y: 26 }
}

type Change = add_feeder | add_brush_pile | move(u8, Spot) | remove(u8)

fn some_piece(garden: Garden, number: u8) -> Piece {
  garden.pieces().get(number % 6) else :feeder(3)
}

test "however a garden is changed, its pieces stay apart" (changes: List<Change>) {
  var garden = Garden.first()
  for change in changes {
    match change {
      :add_feeder => _ = garden.add_feeder(:tube, :nyjer)
      :add_brush_pile => _ = garden.add_brush_pile()
      :move(number, to) => garden.move(some_piece(garden, number), to)
      :remove(number) => garden.remove(some_piece(garden, number))
    }

    spots = garden.feeders.map(feeder => feeder.spot) + garden.brush_piles + [spruce]
    for i, at in spots { expect spots[..i].all(other => at.distance(other) >= 16) }
  }
}

test "a new piece has room, even when the others are in a row across the middle" {
  row = [20, 42, 62, 82, 102].map(x => Spot.nearest_to(x, 21))
  hung = each(3, 4)
  var garden = Garden {
    feeders: row[..hung].map(at => Feeder { spot: at, style: :tray, seed: :millet }),
    brush_piles: row[hung..],
  }

  added = (garden.add_feeder(:tube, :nyjer) else garden.add_brush_pile()) else panic("one is left")
  at = garden.spot_of(added) else panic("it was just added")
  expect row.filter(other => at.distance(other) < 16) == []
}
