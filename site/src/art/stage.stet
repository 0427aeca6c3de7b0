// Where things on the lawn appear in the picture.
import ../rules/spot { Spot }

pub const width = 960.0
pub const height = 600.0

pub data Point { x: F64, y: F64 }
pub Point is vector

pub fn Point.new(x: F64, y: F64) -> Point { Point { x, y } }

// The lawn is seen at a slant, so a decimeter toward the window is shorter than one across.
const back_left = Point(60.0, 350.0)
pub const decimeter = Point(7.0, 5.0)

pub fn point_of(at: Spot) -> Point {
  back_left + Point(F64(at.x) * decimeter.x, F64(at.y) * decimeter.y)
}

pub fn spot_at(point: Point) -> Spot {
  offset = point - back_left
  Spot.nearest_to(
    (offset.x / decimeter.x).round().to_int_clamped(),
    (offset.y / decimeter.y).round().to_int_clamped(),
  )
}

expect point_of(Spot { x: 120, y: 44 }) == Point(900.0, 570.0)

test "a spot is found again from its point" (at: Spot) { expect spot_at(point_of(at)) == at }
