import ../rules/samples { feeder }

test "a bird that ran out of morning beside cover isn't told to move anything" {
  layout = Garden { feeders: [feeder(26, 2, :tray, :hearts)] }
  expect time_advice(Morning(layout, 7), :mabel)
    == "Ate only the best seed, but ran out of morning."
}
