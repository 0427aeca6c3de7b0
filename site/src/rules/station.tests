const left = Perch { feeder: 1, slot: 0 }
const right = Perch { feeder: 1, slot: 1 }

test "the lower rank yields a perch, and the visit says to whom" {
  var station = Station([5, 5])
  expect station.land(:quiff, left)
  station.end_tick()
  expect station.take_seed(:quiff)
  station.end_tick()
  expect not station.land(:pip, left)
  expect station.land(:admiral, left)
  expect station.perches.sitter(left) == :admiral
  expect station.visits == [
    Visit { bird: :quiff, perch: left, from: 0, to: 2, seeds: 1, ending: :yielded_to(:admiral) },
  ]
}

test "when two birds reach for the last seed in one tick, only one gets it" {
  var station = Station([5, 1])
  expect station.land(:pip, left) and station.land(:penny, right)
  station.end_tick()
  expect station.take_seed(:penny)
  expect not station.take_seed(:pip)
  expect station.stock == [5, 0]
}

test "a bird can't eat from the air, or hold two perches" {
  var station = Station([5, 5])
  expect not station.take_seed(:pip)
  expect station.land(:pip, left)
  expect not station.land(:pip, right)
}

test "a bird that's put off its perch as it lands hasn't visited" {
  var station = Station([5, 5])
  expect station.land(:pip, left)
  expect not station.take_seed(:pip)
  expect station.land(:admiral, left)
  expect station.visits.is_empty()
}
