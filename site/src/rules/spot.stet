// A place in the gym, or the way from one place to another, in centimeters. x runs from the start
// toward the finish, and y from the back wall toward the player.
pub data Spot { x: Int = 0, y: Int = 0 }

pub const gym_length = 2640
pub const gym_depth = 600

pub fn Spot.plus(self, way: Spot) -> Spot { Spot { x: @x + way.x, y: @y + way.y } }

pub fn Spot.way_to(self, other: Spot) -> Spot { Spot { x: other.x - @x, y: other.y - @y } }

// The length, to the nearest centimeter.
pub fn Spot.length(self) -> Int { F64(@x).hypot(F64(@y)).round().to_int_clamped() }

pub fn Spot.scaled(self, times: Int, over: Int) -> Spot {
  require over > 0

  // Each part is within a centimeter of its exact share.
  claim (result.x * over - @x * times).abs() < over and (result.y * over - @y * times).abs() < over

  Spot { x: @x * times / over, y: @y * times / over }
}

// The same direction, cut short if it's longer than `limit`.
pub fn Spot.limited_to(self, limit: Size) -> Spot {
  claim if @length() <= limit { result == self }
  claim min(@x, 0) <= result.x <= max(@x, 0) and min(@y, 0) <= result.y <= max(@y, 0)

  // Each part of a longer way keeps its share of the limit, to within a centimeter.
  claim if @length() > limit {
    (result.x * @length() - @x * limit).abs() < @length()
      and (result.y * @length() - @y * limit).abs() < @length()
  }

  length = @length()
  if length <= limit { self } else { @scaled(limit, length) }
}

pub fn Spot.is_in_gym(self) -> Bool { 0 <= @x <= gym_length and 0 <= @y <= gym_depth }

// The walls stop anyone who would fly out of the gym.
pub fn Spot.kept_in_gym(self) -> Spot {
  claim result.is_in_gym()
  claim if @is_in_gym() { result == self }

  Spot { x: @x.clamp(0, gym_length), y: @y.clamp(0, gym_depth) }
}
