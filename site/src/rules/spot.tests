expect Spot { x: -300, y: 400 }.length() == 500
expect Spot { x: -300, y: 400 }.limited_to(100) == Spot { x: -60, y: 80 }
expect Spot { x: 30, y: 40 }.limited_to(100) == Spot { x: 30, y: 40 }
expect Spot {}.limited_to(0) == Spot {}
expect Spot { x: -5, y: 900 }.kept_in_gym() == Spot { x: 0, y: 600 }

test "a length is within half a centimeter of the true one" (x: i16, y: i16) {
  way = Spot { x, y }
  halves = way.length() * 2
  expect max(halves - 1, 0).pow(2) <= 4 * (way.x.pow(2) + way.y.pow(2)) < (halves + 1).pow(2)
}

test "a way that's cut short keeps its direction, and all but reaches the limit" (x: i16, y: i16) {
  (way, limit) = (Spot { x, y }, each(320, 407, 500))
  cut = way.limited_to(limit)

  // Each of its two parts loses less than a centimeter to rounding.
  expect min(way.length(), limit) - 2 <= cut.length() <= limit
  expect (way.x * cut.y - way.y * cut.x).abs() <= max(way.x.abs(), way.y.abs())
}
