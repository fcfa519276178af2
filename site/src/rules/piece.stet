// A piece of apparatus, and where on it she can stand and run.
import ./spot { Spot }

// `width` and `depth` are in centimeters.
pub table Kind | noun: Str      | width: Int | depth: Int | is_round: Bool {
  start        | "start"        | 280        | 320        | false
  finish       | "finish"       | 260        | 320        | false
  mat          | "mat"          | 200        | 190        | false
  bench        | "bench"        | 240        | 90         | false
  vault        | "vaulting box" | 140        | 120        | false
  drum         | "foam drum"    | 150        | 150        | true
  hoop         | "hoop"         | 110        | 110        | true
  charged      | "charged mat"  | 190        | 190        | true
}

// From its center to its edges, along the gym and across it, with a border this wide around it.
pub fn Kind.half_size(self, border: Int = 0) -> Spot {
  Spot { x: @width / 2 + border, y: @depth / 2 + border }
}

pub data Piece { kind: Kind, center: Spot }

pub fn Piece.new(kind: Kind, x: Int, y: Int) -> Piece { Piece { kind, center: Spot { x, y } } }

// A landing this far past an edge still counts, since her toes are on.
pub const toehold = 8

pub fn Piece.holds(self, spot: Spot) -> Bool {
  // All of its top holds her, and nothing that's more than 8 cm past an edge does.
  spec off_x = (spot.x - @center.x).abs()
  spec off_y = (spot.y - @center.y).abs()
  claim if @kind.covers(off_x, off_y, 0) { result }
  claim if result { @kind.covers(off_x, off_y, 8) }

  @reaches(spot, toehold)
}

// Whether the spot is on its top, once that has been grown or shrunk by this border.
pub fn Piece.reaches(self, spot: Spot, border: Int) -> Bool {
  (way, half) = (@center.way_to(spot), @kind.half_size(border: border))
  if @kind.is_round { return way.x * way.x + way.y * way.y <= half.x * half.x }
  way.x.abs() <= half.x and way.y.abs() <= half.y
}

// Whether its top, with a border this wide, reaches a spot that far from its center. The claims
// judge `reaches` and `half_size` by this, so it mustn't use them.
spec fn Kind.covers(self, x: Int, y: Int, border: Int) -> Bool {
  (width, depth) = (@width + 2 * border, @depth + 2 * border)
  if @is_round { return 4 * (x * x + y * y) <= width * depth }
  2 * x <= width and 2 * y <= depth
}

// The spot on its top that's nearest to this one, give or take rounding.
pub fn Piece.nearest_on_top(self, spot: Spot) -> Spot {
  claim @holds(result)

  (way, half) = (@center.way_to(spot), @kind.half_size())
  if not @kind.is_round {
    return @center.plus(Spot { x: way.x.clamp(-half.x, half.x), y: way.y.clamp(-half.y, half.y) })
  }

  radius = half.x

  // The distance is rounded up, so that the spot is never past the edge.
  distance = (max(way.x * way.x + way.y * way.y, radius * radius) - 1).isqrt() + 1
  drawn_in = way.scaled(radius, distance)
  prove way.x * way.x + way.y * way.y <= distance * distance
  proof stays_in_circle(
    way.x.abs(),
    way.y.abs(),
    drawn_in.x.abs(),
    drawn_in.y.abs(),
    radius,
    distance,
  )
  @center.plus(drawn_in)
}

// A way that's no longer than `distance` is scaled by `radius` over that, and rounded down.
proof fn stays_in_circle(x: Int, y: Int, new_x: Int, new_y: Int, radius: Int, distance: Int) {
  require distance > 0 and x * x + y * y <= distance * distance
  require 0 <= new_x * distance <= x * radius and 0 <= new_y * distance <= y * radius
  claim new_x * new_x + new_y * new_y <= radius * radius

  prove (new_x * distance) * (new_x * distance) <= (x * radius) * (x * radius)
  prove (new_y * distance) * (new_y * distance) <= (y * radius) * (y * radius)
  prove (x * x + y * y) * (radius * radius) <= (distance * distance) * (radius * radius)
}

const strides = 40

// Where a run by `way` ends. She pulls up at the edge rather than run off it.
pub fn Piece.end_of_run(self, from: Spot, way: Spot) -> Spot {
  claim if @holds(from) { @holds(result) }
  claim if @holds(from.plus(way)) { result == from.plus(way) }

  // She goes some number of fortieths along her line, and no greater number is on the piece.
  claim any gone in 0..=40 {
    result == from.plus(way.scaled(gone, 40)) and @holds_nothing_past(from, way, gone)
  }

  for stride in reverse 1..=strides {
    invariant @holds_nothing_past(from, way, stride)

    spot = from.plus(way.scaled(stride, strides))
    if @holds(spot) { return spot }
  }

  from
}

spec fn Piece.holds_nothing_past(self, from: Spot, way: Spot, gone: Int) -> Bool {
  every farther in 1..=40 {
    farther <= gone or not @holds(from.plus(way.scaled(farther, 40)))
  }
}
