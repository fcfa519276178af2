// The pieces and obstacles that are laid out for a round.
import ./obstacle { Obstacle }
import ./piece { Piece, toehold }
import ./spot { Spot, gym_depth, gym_length }

pub const starting_spot = Spot { x: 270, y: 340 }
pub const start_mat = Piece(:start, 190, 300)
pub const finish_mat = Piece(:finish, 2270, 300)

pub type Layout { pub readonly pieces: List<Piece>, pub readonly obstacles: List<Obstacle> }
  claim is_sound(@pieces, @obstacles)

// No piece reaches a wall, and no obstacle crosses anywhere that she can stand.
fn is_sound(pieces: [Piece], obstacles: [Obstacle]) -> Bool {
  pieces.has(start_mat)
    and pieces.all(is_clear_of_walls)
    and obstacles.all(obstacle => 0 < obstacle.x < gym_length)
    and obstacles.all(obstacle => pieces.all(piece => is_clear_of(piece, obstacle)))
}

fn is_clear_of_walls(piece: Piece) -> Bool {
  half = piece.kind.half_size(border: toehold)
  half.x < piece.center.x < gym_length - half.x and half.y < piece.center.y < gym_depth - half.y
}

fn is_clear_of(piece: Piece, obstacle: Obstacle) -> Bool {
  obstacle.distance_from(piece.center) > piece.kind.half_size(border: toehold).x
}

pub fn Layout.new(take pieces: List<Piece>, take obstacles: List<Obstacle>) -> Layout {
  require is_sound(pieces, obstacles)

  Layout { pieces, obstacles }
}

pub fn Layout.has_charged_mat(self) -> Bool { @pieces.any(piece => piece.kind == :charged) }

// This is none for the bare floor.
pub fn Layout.piece_at(self, spot: Spot) -> Piece? {
  claim if result is some(found) { @pieces.has(found) and found.holds(spot) }
  claim if result is none {
    every piece in @pieces { not piece.holds(spot) }
  }

  // No piece reaches a wall or an obstacle.
  claim if result is not none { 0 < spot.x < gym_length and 0 < spot.y < gym_depth }
  claim if result is not none {
    every obstacle in @obstacles { obstacle.x != spot.x }
  }

  @pieces.first_where(piece => piece.holds(spot))
}

// Anywhere that she can stand on a piece is on the same side of each obstacle as its center is.
pub proof fn no_obstacle_divides(layout: Layout, piece: Piece, spot: Spot) {
  require layout.pieces.has(piece) and piece.holds(spot)
  claim every obstacle in layout.obstacles {
    spot.x != obstacle.x and (spot.x < obstacle.x) == (piece.center.x < obstacle.x)
  }

  prove (spot.x - piece.center.x).abs() <= piece.kind.half_size(border: toehold).x
}
