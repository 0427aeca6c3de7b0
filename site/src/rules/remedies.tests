import ./perches { Perch }
import ./samples { feeder }
import ./spot { Spot }

test "the best feeder has the most food, then the nearest cover, then the earliest letter" {
  layout = Garden {
    feeders: [
      feeder(60, 2, :tube, :sunflower), feeder(36, 2, :tube, :peanuts),
      feeder(6, 32, :tube, :sunflower), feeder(100, 30, :hopper, :millet),
    ],
  }

  // Sunflower and peanuts are the same food to Pip, and B and C are both 3.0 m from the spruce.
  expect best_feeder(layout, :pip) == 1
  expect best_feeder(layout, :soot) == 3

  // Spangle would do better on the peanuts, if a tube would hold him.
  expect best_feeder(layout, :spangle) == 3
  expect best_feeder(layout, :mabel) is none
}

const four_hung = Garden {
  feeders: [
    feeder(24, 4, :hopper, :hearts), feeder(60, 30, :tube, :nyjer),
    feeder(80, 30, :tube, :peanuts), feeder(100, 30, :tray, :millet),
  ],
}

test "the feeder to make a hopper is one that ran out, and isn't a hopper yet" {
  expect for_shortage(four_hung, :penny, [0, 3]) == :make_hopper(3)
}

test "a seed that the bird can't open is changed before one that it can" {
  expect for_shortage(four_hung, :penny, [0])
    == :change_seed(2, [:sunflower, :hearts, :millet, :nyjer], false)
}

test "of two feeders that are no use to the bird, the one nearer cover is changed" {
  sheltered = Garden { ..four_hung, brush_piles: [Spot { x: 116, y: 30 }] }
  expect for_shortage(four_hung, :topsy, [0]) is :change_seed(1, _, _)
  expect for_shortage(sheltered, :topsy, [0]) is :change_seed(3, _, _)
}

fn calls(bird: Bird, feeders: [Size]) -> List<Visit> {
  feeders.map(index => {
    Visit { bird, perch: Perch { feeder: index, slot: 0 }, from: 0, to: 1, seeds: 0, ending: :hawk }
  })
}

test "the feeder to move is the bird's most visited, then the earliest, if it's over 2.0 m out" {
  // These are 2.0, 2.1 and 5.4 m from the spruce.
  layout = Garden {
    feeders: [(26, 2), (6, 23), (60, 2)].map(((x, y)) => feeder(x, y, :tray, :hearts)),
  }

  expect feeder_to_move(layout, :mabel, calls(:mabel, [1, 2, 2]) + calls(:pip, [1, 1])) == 2
  expect feeder_to_move(layout, :mabel, calls(:mabel, [2, 1])) == 1
  expect feeder_to_move(layout, :mabel, calls(:mabel, [2, 0])) is none
  expect feeder_to_move(layout, :mabel, calls(:pip, [2])) is none
}
