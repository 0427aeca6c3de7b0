// The kinds of feeder, and who can eat from each.
import ./birds { Bird }
import ./seeds { Handling, Seed }
import ./spot { Spot }

// `grams_held` is the weight of the heaviest bird that can keep its footing.
pub table Style | label: Str | perches: u8 | scoops: u8 | grams_held: u8 {
  tray          | "Tray"     | 3           | 4          | 200
  hopper        | "Hopper"   | 2           | 6          | 100
  tube          | "Tube"     | 2           | 3          | 30
}

pub data Feeder { spot: Spot, style: Style, seed: Seed }

// Every feeder is full at dawn.
pub fn Feeder.capacity(self) -> Int { Int(@style.scoops) * @seed.in_a_scoop }

pub fn Feeder.holds(self, bird: Bird) -> Bool { bird.grams <= @style.grams_held }

// This is none if the bird can't eat here, whether for its weight or its beak.
pub fn Feeder.handling_for(self, bird: Bird) -> Handling? {
  if @holds(bird) { seeds.handling(bird.beak, @seed) } else { none }
}

pub fn Feeder.suits_a_bully(self) -> Bool {
  Bird.all.any(bird => bird.is_bully() and @handling_for(bird) is not none)
}

pub fn letter(index: Int) -> Str { "ABCD"[index..index + 1] }

// A feeder's name goes by its place among the garden's feeders, as in "Tube B".
pub fn Feeder.title(self, index: Int) -> Text { "{@style.label} {letter(index)}" }

test "a tube keeps off a jay that could open its seed" {
  tube = Feeder { spot: Spot { x: 50, y: 20 }, style: :tube, seed: :peanuts }
  expect tube.handling_for(:admiral) is none
  expect tube.handling_for(:domino) == 5
  expect Feeder { ..tube, style: :hopper }.handling_for(:admiral) == 5
  expect (tube.capacity(), tube.title(1)) == (105, "Tube B")
}
