import ./samples { feeder }

test "the best feeder has the most food, then the nearest cover, then the earliest letter" {
  layout = Garden {
    feeders: [
      feeder(60, 2, :tube, :sunflower), feeder(36, 2, :tube, :peanuts),
      feeder(6, 32, :tube, :sunflower), feeder(100, 30, :hopper, :millet),
    ],
  }

  // Sunflower and peanuts are the same food to Pip, and B and C are both 3.0 m from the spruce.
  expect best_feeder(layout, :pip) == 1
  expect best_feeder(layout, :soot) == 3

  // Spangle would do better on the peanuts, if a tube would hold him.
  expect best_feeder(layout, :spangle) == 3
  expect best_feeder(layout, :mabel) is none
}
