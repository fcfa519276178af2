// Hurdles and banners, and whether a flight gets past them. A flight goes `from` her take-off `to`
// where she would land with nothing in her way.
import ./legs { Body }
import ./spot { Spot }

// `height` is that of a hurdle's top or a banner's lower edge, in centimeters.
pub table ObstacleKind | height: Int {
  hurdle               | 60
  banner               | 240
}

// It spans the gym from the back wall to the near side, `x` centimeters along.
pub data Obstacle { kind: ObstacleKind, x: Int }

// She was `by` centimeters too low for a hurdle, or too high for a banner.
pub data Hit { obstacle: Obstacle, by: Int }

pub fn Obstacle.is_reached(self, from: Spot, to: Spot) -> Bool {
  from.x < @x <= to.x or to.x <= @x < from.x
}

pub fn Obstacle.distance_from(self, from: Spot) -> Int { (@x - from.x).abs() }

// Whether she'd get past if it were `slack` centimeters easier. A share t of the way along, her
// feet are L × t × (1 − t) up. Here t is gone / span, and both sides are multiplied by span².
pub spec fn Obstacle.is_passed(self, body: Body, from: Spot, to: Spot, slack: Int) -> Bool {
  (gone, span) = ((@x - from.x).abs(), (to.x - from.x).abs())
  feet = from.way_to(to).length() * gone * (span - gone)
  tall = if body == :tiny { 140 } else { 200 }
  if @kind == :hurdle { return feet >= (60 - slack) * (span * span) }
  feet <= (240 + slack - tall) * (span * span)
}

pub spec fn Obstacle.is_failed(self, body: Body, from: Spot, to: Spot) -> Bool {
  @x != from.x
    and min(from.x, to.x) <= @x <= max(from.x, to.x)
    and not @is_passed(body, from, to, 0)
}

// How far too low or high she is, rounded up. It's 0 or less if she gets past.
fn Obstacle.missed_by(self, body: Body, from: Spot, to: Spot) -> Int {
  require @is_reached(from, to)
  claim @is_passed(body, from, to, result) and not @is_passed(body, from, to, result - 1)
  claim (result <= 0) == @is_passed(body, from, to, 0)

  way = from.way_to(to)
  (gone, span) = (@distance_from(from), way.x.abs())

  // Heights are in parts of a centimeter, which keeps them exact.
  parts = span * span
  feet = way.length() * gone * (span - gone)
  match @kind {
    :hurdle => (@kind.height * parts - feet).ceil_div(parts)
    :banner => (feet - (@kind.height - body.height) * parts).ceil_div(parts)
  }
}

// The obstacle that stops a flight, if any does. They may be listed in any order.
pub fn first_hit(obstacles: [Obstacle], body: Body, from: Spot, to: Spot) -> Hit? {
  claim is_first_hit(result, obstacles, body, from, to)

  var first: Hit? = none
  for obstacle in obstacles {
    if not obstacle.is_reached(from, to) { continue }
    if first is some(hit) and hit.obstacle.distance_from(from) <= obstacle.distance_from(from) {
      continue
    }

    by = obstacle.missed_by(body, from, to)
    if by > 0 { first = Hit { obstacle, by } }
  }

  first
}

// It's the nearest one that she fails, with the fewest whole centimeters that would have saved her.
pub spec fn is_first_hit(
  found: Hit?,
  obstacles: [Obstacle],
  body: Body,
  from: Spot,
  to: Spot,
) -> Bool {
  hit = found else return every obstacle in obstacles { not obstacle.is_failed(body, from, to) }
  obstacles.has(hit.obstacle)
    and hit.obstacle.is_failed(body, from, to)
    and hit.obstacle.is_passed(body, from, to, hit.by)
    and not hit.obstacle.is_passed(body, from, to, hit.by - 1)
    and every other in obstacles {
      (other.x - from.x).abs() >= (hit.obstacle.x - from.x).abs()
        or not other.is_failed(body, from, to)
    }
}

// Where the flight's line crosses it, rounded toward her take-off.
pub fn Obstacle.crossing(self, from: Spot, to: Spot) -> Spot {
  require @is_reached(from, to)
  claim result.x == @x

  // Across the gym, she's less than a centimeter short of her line, and never past it.
  spec span = (to.x - from.x).abs()
  spec short = (to.y - from.y) * (@x - from.x).abs() - (result.y - from.y) * span
  claim if to.y >= from.y { 0 <= short < span } else { -span < short <= 0 }

  way = from.way_to(to)
  Spot { x: @x, y: from.y + way.y * @distance_from(from) / way.x.abs() }
}
