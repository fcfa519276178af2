// How the gym maps onto its picture. A unit is a centimeter along the gym or upward, and the
// floor's depth is foreshortened.
import ../rules/spot { Spot, gym_length }

pub data Point { x: F64 = 0.0, y: F64 = 0.0 }
pub Point is vector

pub const width: F64 = F64(gym_length)
pub const height = 640.0
pub const floor_top = 265.0
pub const foreshortening = 0.6

pub fn project(spot: Spot) -> Point {
  Point { x: F64(spot.x), y: floor_top + F64(spot.y) * foreshortening }
}

pub fn Point.on_floor(self) -> Spot {
  depth = (@y - floor_top) / foreshortening
  Spot { x: @x.round().to_int_clamped(), y: depth.round().to_int_clamped() }
}

pub fn Point.raised(self, by: F64) -> Point { Point { x: @x, y: @y - by } }

// The point as it's written in a path or a transform.
pub fn Point.svg(self) -> Text { "{@x.round_to(1)} {@y.round_to(1)}" }

test "a spot is found again from its picture" (x: i16, y: i16) {
  expect project(Spot { x, y }).on_floor() == Spot { x, y }
}
