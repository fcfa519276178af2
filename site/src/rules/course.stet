// The apparatus that's laid out for each round of the test.
import ./obstacle { Obstacle }
import ./spot { Spot, gym_depth, gym_length }

// `width` and `depth` are in centimeters.
pub table Kind | noun: Str      | width: Int | depth: Int | is_round: Bool {
  start        | "start"        | 280        | 320        | false
  finish       | "finish"       | 260        | 320        | false
  mat          | "mat"          | 200        | 190        | false
  bench        | "bench"        | 240        | 90         | false
  vault        | "vaulting box" | 140        | 120        | false
  drum         | "foam drum"    | 150        | 150        | true
  hoop         | "hoop"         | 110        | 110        | true
  charged      | "charged mat"  | 190        | 190        | true
}

pub data Piece { kind: Kind, center: Spot }

// A landing this far past an edge still counts, since her toes are on.
const toehold = 8

pub fn Piece.holds(self, spot: Spot) -> Bool {
  // All of its top holds her, and nothing that's more than 8 cm past an edge does.
  spec off_x = (spot.x - @center.x).abs()
  spec off_y = (spot.y - @center.y).abs()
  claim if @kind.covers(off_x, off_y, 0) { result }
  claim if result { @kind.covers(off_x, off_y, 8) }

  way = @center.way_to(spot)
  (across, deep) = (@kind.width / 2 + toehold, @kind.depth / 2 + toehold)
  if @kind.is_round { return way.x * way.x + way.y * way.y <= across * across }
  way.x.abs() <= across and way.y.abs() <= deep
}

// Whether its top, with a border this wide, reaches a spot that far from its center.
spec fn Kind.covers(self, x: Int, y: Int, border: Int) -> Bool {
  (width, depth) = (@width + 2 * border, @depth + 2 * border)
  if @is_round { return 4 * (x * x + y * y) <= width * depth }
  2 * x <= width and 2 * y <= depth
}

// The spot on its top that's nearest to this one, give or take rounding.
pub fn Piece.nearest_on_top(self, spot: Spot) -> Spot {
  claim @holds(result)

  way = @center.way_to(spot)
  (across, deep) = (@kind.width / 2, @kind.depth / 2)
  if not @kind.is_round {
    return @center.plus(Spot { x: way.x.clamp(-across, across), y: way.y.clamp(-deep, deep) })
  }

  // The distance is rounded up, so that the spot is never past the edge.
  distance = (max(way.x * way.x + way.y * way.y, across * across) - 1).isqrt() + 1
  drawn_in = way.scaled(across, distance)
  prove way.x * way.x + way.y * way.y <= distance * distance
  proof stays_in_circle(
    way.x.abs(),
    way.y.abs(),
    drawn_in.x.abs(),
    drawn_in.y.abs(),
    across,
    distance,
  )
  @center.plus(drawn_in)
}

// A way that's no longer than `distance` is scaled by `radius` over that, and rounded down.
proof fn stays_in_circle(x: Int, y: Int, new_x: Int, new_y: Int, radius: Int, distance: Int) {
  require distance > 0 and x * x + y * y <= distance * distance
  require 0 <= new_x * distance <= x * radius and 0 <= new_y * distance <= y * radius
  claim new_x * new_x + new_y * new_y <= radius * radius

  prove (new_x * distance) * (new_x * distance) <= (x * radius) * (x * radius)
  prove (new_y * distance) * (new_y * distance) <= (y * radius) * (y * radius)
  prove (x * x + y * y) * (radius * radius) <= (distance * distance) * (radius * radius)
}

fn Piece.is_clear_of_walls(self) -> Bool {
  (across, deep) = (@kind.width / 2 + toehold, @kind.depth / 2 + toehold)
  across < @center.x < gym_length - across and deep < @center.y < gym_depth - deep
}

fn Piece.is_clear_of(self, obstacle: Obstacle) -> Bool {
  obstacle.distance_from(@center) > @kind.width / 2 + toehold
}

const strides = 40

// Where a run by `way` ends. She pulls up at the edge rather than run off it.
pub fn Piece.end_of_run(self, from: Spot, way: Spot) -> Spot {
  claim if @holds(from) { @holds(result) }
  claim if @holds(from.plus(way)) { result == from.plus(way) }

  // She goes some number of fortieths along her line, and no greater number is on the piece.
  claim any gone in 0..=40 {
    result == from.plus(way.scaled(gone, 40)) and @holds_nothing_past(from, way, gone)
  }

  for stride in reverse 1..=strides {
    invariant @holds_nothing_past(from, way, stride)

    spot = from.plus(way.scaled(stride, strides))
    if @holds(spot) { return spot }
  }

  from
}

spec fn Piece.holds_nothing_past(self, from: Spot, way: Spot, gone: Int) -> Bool {
  every farther in 1..=40 {
    farther <= gone or not @holds(from.plus(way.scaled(farther, 40)))
  }
}

pub table Round | number: Int | title: Str {
  borrowed      | 1           | "Borrowed legs"
  returned      | 2           | "Your own legs"
  charged       | 3           | "Static"
}

pub const starting_spot = Spot { x: 270, y: 340 }
pub const start_mat: Piece = piece(:start, 190, 300)
pub const finish_mat: Piece = piece(:finish, 2270, 300)

// What's in the gym for one round.
pub type Layout { pub readonly pieces: List<Piece>, pub readonly obstacles: List<Obstacle> }
  claim is_sound(@pieces, @obstacles)

// No piece reaches a wall, and no obstacle crosses anywhere that she can stand.
fn is_sound(pieces: [Piece], obstacles: [Obstacle]) -> Bool {
  pieces.has(start_mat)
    and pieces.all(piece => piece.is_clear_of_walls())
    and obstacles.all(obstacle => 0 < obstacle.x < gym_length)
    and obstacles.all(obstacle => pieces.all(piece => piece.is_clear_of(obstacle)))
}

pub fn Layout.new(take pieces: List<Piece>, take obstacles: List<Obstacle>) -> Layout {
  require is_sound(pieces, obstacles)

  Layout { pieces, obstacles }
}

// This is none for the bare floor.
pub fn Layout.piece_at(self, spot: Spot) -> Piece? {
  claim if result is some(found) { @pieces.has(found) and found.holds(spot) }
  claim if result is none {
    every piece in @pieces { not piece.holds(spot) }
  }

  // No piece reaches a wall or an obstacle.
  claim if result is not none { 0 < spot.x < gym_length and 0 < spot.y < gym_depth }
  claim if result is not none {
    every obstacle in @obstacles { obstacle.x != spot.x }
  }

  @pieces.first_where(piece => piece.holds(spot))
}

// Anywhere that she can stand on a piece is on the same side of each obstacle as its center is.
pub proof fn no_obstacle_divides(layout: Layout, piece: Piece, spot: Spot) {
  require layout.pieces.has(piece) and piece.holds(spot)
  claim every obstacle in layout.obstacles {
    spot.x != obstacle.x and (spot.x < obstacle.x) == (piece.center.x < obstacle.x)
  }

  prove (spot.x - piece.center.x).abs() <= piece.kind.width / 2 + toehold
}

pub const last_course = 999
pub type CourseNumber = Int where 1 <= it <= last_course

// A layout for each round. `number` is none for the ordinary test.
pub data Course { number: CourseNumber?, borrowed: Layout, returned: Layout, charged: Layout }
  where not borrowed.has_charged_mat() and not returned.has_charged_mat()

fn Layout.has_charged_mat(self) -> Bool { @pieces.any(piece => piece.kind == :charged) }

pub fn Course.layout(self, round: Round) -> read Layout {
  match round {
    :borrowed => @borrowed
    :returned => @returned
    :charged => @charged
  }
}

pub const ordinary_test = Course {
  number: none,
  borrowed: Layout(borrowed_course, []),
  returned: Layout(returned_course, []),
  charged: Layout(charged_course, []),
}

fn piece(kind: Kind, x: Int, y: Int) -> Piece { Piece { kind, center: Spot { x, y } } }

const borrowed_course: List<Piece> = [
  start_mat,
  piece(:mat, 530, 330),
  piece(:hoop, 790, 460),
  piece(:mat, 820, 220),
  piece(:bench, 1090, 360),
  piece(:hoop, 1340, 170),
  piece(:mat, 1400, 410),
  piece(:vault, 1630, 260),
  piece(:hoop, 1880, 440),
  piece(:bench, 1920, 230),
  finish_mat,
]

const returned_course: List<Piece> = [
  start_mat,
  piece(:mat, 530, 270),
  piece(:hoop, 790, 150),
  piece(:bench, 820, 390),
  piece(:drum, 1070, 220),
  piece(:hoop, 1250, 460),
  piece(:vault, 1350, 200),
  piece(:drum, 1540, 410),
  piece(:hoop, 1720, 170),
  piece(:vault, 1820, 420),
  piece(:drum, 1990, 220),
  finish_mat,
]

const charged_course: List<Piece> = [
  start_mat,
  piece(:hoop, 500, 150),
  piece(:vault, 520, 410),
  piece(:charged, 770, 290),
  piece(:hoop, 1030, 460),
  piece(:bench, 1080, 190),
  piece(:drum, 1320, 390),
  piece(:charged, 1600, 290),
  piece(:hoop, 1870, 140),
  piece(:vault, 1900, 400),
  finish_mat,
]
