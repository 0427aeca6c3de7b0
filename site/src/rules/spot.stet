// Places on the lawn, in decimeters. x runs from the left, and y from the back fence to the window.

pub const lawn_width = 120
pub const lawn_depth = 44

pub type Across = Int where 0 <= it <= lawn_width
pub type Forward = Int where 0 <= it <= lawn_depth

pub data Spot { x: Across, y: Forward }

// The spruce is the only cover that the garden has of its own.
pub const spruce = Spot { x: 6, y: 2 }

pub fn Spot.nearest_to(x: Int, y: Int) -> Spot {
  Spot { x: x.clamp(0, lawn_width), y: y.clamp(0, lawn_depth) }
}

pub fn Spot.distance(self, other: Spot) -> Int {
  spec squared = (@x - other.x) * (@x - other.x) + (@y - other.y) * (@y - other.y)
  claim result * result <= squared < (result + 1) * (result + 1)
  claim 0 <= result <= 128

  (across, forward) = (@x - other.x, @y - other.y)
  (across * across + forward * forward).isqrt()
}

pub fn in_meters(decimeters: Int) -> Text { "{decimeters / 10}.{decimeters % 10} m" }

expect Spot { x: 40, y: 0 }.distance(Spot { x: 10, y: 40 }) == 50
expect Spot.nearest_to(-5, 900) == Spot { x: 0, y: 44 }
expect in_meters(105) == "10.5 m"
