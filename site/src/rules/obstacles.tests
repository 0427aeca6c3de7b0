import ./feeders { Feeder, Style }
import ./garden { Garden }
import ./spot { Spot }

fn beside_the_spruce(style: Style, seed: Seed, day: Int = 1) -> Morning {
  Morning(Garden { feeders: [Feeder { spot: Spot { x: 22, y: 2 }, style, seed }] }, day)
}

test "each obstacle is named in a garden that was made to have it" {
  expect main_obstacle(beside_the_spruce(:tray, :millet), :pip) == :nothing_suits
  expect main_obstacle(Morning(Garden.first(), 1), :pip) == :too_exposed
  expect main_obstacle(beside_the_spruce(:tray, :hearts), :hazel) == :seed_gone
  expect main_obstacle(beside_the_spruce(:hopper, :sunflower), :pip) == :bullied_by(:admiral)
  expect main_obstacle(beside_the_spruce(:tube, :sunflower), :pip) == :crowded
  expect main_obstacle(beside_the_spruce(:tube, :safflower, day: 7), :quiff) == :slow_seed
}

test "a bird that was fed had no obstacle" {
  expect main_obstacle(Morning(Garden.first(), 1), :admiral) is none
}
