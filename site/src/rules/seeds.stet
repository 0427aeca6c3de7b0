// What's on the menu, and how long each shape of beak takes to get into it.

pub type Energy = Int where 1 <= it <= 30

// The ticks that it takes to open and swallow one seed.
pub type Handling = Int where 1 <= it <= 15

pub table Seed | label: Str      | energy: Energy | in_a_scoop: u8 {
  sunflower    | "Sunflower"     | 12             | 70
  hearts       | "Hulled hearts" | 10             | 50
  safflower    | "Safflower"     | 8              | 100
  peanuts      | "Peanuts"       | 30             | 35
  millet       | "Millet"        | 4              | 200
  nyjer        | "Nyjer"         | 3              | 250
}

pub table Beak | label: Str {
  chisel       | "Chisel"
  probe        | "Probe"
  scoop        | "Scoop"
  nutcracker   | "Nutcracker"
  tweezers     | "Tweezer"
  pick         | "Pick"
}

// This is none if the beak can't manage the seed at all.
pub table handling(beak: Beak, seed: Seed) -> Handling? {
  :chisel     | :sunflower            => 4
  :chisel     | :hearts               => 2
  :chisel     | :peanuts              => 5
  :probe      | :hearts               => 2
  :probe      | :peanuts              => 7
  :probe      | :millet               => 2
  :scoop      | :sunflower            => 6
  :scoop      | :hearts or :safflower => 2
  :scoop      | :millet               => 1
  :nutcracker | :sunflower or :millet => 3
  :nutcracker | :hearts or :safflower => 2
  :nutcracker | :peanuts              => 12
  :tweezers   | :sunflower            => 10
  :tweezers   | :hearts               => 4
  :tweezers   | :millet               => 2
  :tweezers   | :nyjer                => 1
  :pick       | :sunflower            => 6
  :pick       | :hearts               => 3
  :pick       | :safflower            => 6
  :pick       | :peanuts              => 15
  :pick       | :nyjer                => 4
  _           | _                     => none
}

// No beak is left without a food, and no food is useless.
claim every beak: Beak { handling(beak, :hearts) is not none }

claim every seed: Seed {
  any beak: Beak { handling(beak, seed) is not none }
}

test "the same seed is quick for one beak, slow for another and shut to a third" {
  expect handling(:nutcracker, :sunflower) == 3
  expect handling(:tweezers, :sunflower) == 10
  expect handling(:probe, :sunflower) is none
}
