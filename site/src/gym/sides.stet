// A piece's side is drawn below its top, over what the rules take for floor. A player who points
// at it means the piece.
import ../rules/layout { Layout }
import ../rules/piece { Kind, Piece }
import ../rules/spot { Spot }
import ./picture { Point, foreshortening, project }

// The pieces are drawn from these too. They're in the picture's units.
pub table side_height(kind: Kind) -> F64 {
  :start or :finish => 14.0
  :mat or :charged  => 16.0
  :bench            => 10.0
  :vault            => 12.0
  :drum             => 28.0
  :hoop             => 0.0
}

pub const corner_radius = 10.0
pub const rim_width = 7.0

// The vaulting box's wooden stack begins a little inside its top, and widens toward the floor.
pub const stack_height = 52.0
pub const stack_inset = 3.0
pub const stack_flare = 8.0
pub const stack_border = 2.0

// The spot that's meant by a point of the picture, while she's standing on `footing`. It's this
// spot that's saved, so a game never plays back differently for a change in the picture.
pub fn spot_meant(point: Point, layout: Layout, footing: Piece) -> Spot {
  // Wherever her own piece shows, the spot is one that she runs to. No other aim is changed.
  spec is_hers = piece_shown(point, layout) == footing
  claim if is_hers { footing.holds(result) }
  claim if not is_hers or footing.holds(point.on_floor()) { result == point.on_floor() }

  spot = point.on_floor()
  if footing.holds(spot) or piece_shown(point, layout) != footing { return spot }
  footing.nearest_on_top(spot)
}

// The piece whose top or side shows there. A later one is drawn over an earlier one.
fn piece_shown(point: Point, layout: Layout) -> Piece? {
  layout.pieces.last_where(piece => is_drawn_at(piece.kind, point - project(piece.center)))
}

// `off` is measured from the middle of its top. Shadows and a bench's legs don't count.
fn is_drawn_at(kind: Kind, off: Point) -> Bool {
  (rx, ry) = (F64(kind.width) / 2.0, F64(kind.depth) / 2.0 * foreshortening)

  // The top and the side together are what the top would cover if it slid down to the floor.
  (x, y) = (off.x.abs(), (off.y - off.y.clamp(0.0, side_height(kind))).abs())
  if kind.is_round {
    rim = if kind == :hoop { rim_width / 2.0 } else { 0.0 }
    return (x / (rx + rim)).hypot(y / (ry + rim)) <= 1.0
  }

  into_corner = max(x - rx + corner_radius, 0.0).hypot(max(y - ry + corner_radius, 0.0))
  into_corner <= corner_radius or (kind == :vault and is_on_stack(x - rx, off.y - ry))
}

// These are measured outward from the top's end, and down from its front edge.
fn is_on_stack(outward: F64, down: F64) -> Bool {
  0.0 <= down <= stack_height + stack_border / 2.0
    and outward <= stack_flare * down / stack_height - stack_inset + stack_border / 2.0
}
