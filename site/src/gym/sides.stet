// A piece's side is drawn below its top, over what the rules take for floor. A player who points
// at it means the piece.
import ../rules/layout { Layout }
import ../rules/piece { Piece }
import ../rules/spot { Spot }
import ./picture { Point, project }
import ./shapes { is_drawn_at }

// The spot that's meant by a point of the picture, while she's standing on `footing`. It's this
// spot that's saved, so a game never plays back differently for a change in the picture.
pub fn spot_meant(point: Point, layout: Layout, footing: Piece) -> Spot {
  // Wherever her own piece shows, the spot is one that she runs to. No other aim is changed.
  spec is_hers = piece_shown(point, layout) == footing
  claim if is_hers { footing.holds(result) }
  claim if not is_hers or footing.holds(point.on_floor()) { result == point.on_floor() }

  spot = point.on_floor()
  if footing.holds(spot) or piece_shown(point, layout) != footing { return spot }
  footing.nearest_on_top(spot)
}

// The piece whose top or side shows there. stage.stet draws a later one over an earlier one.
fn piece_shown(point: Point, layout: Layout) -> Piece? {
  layout.pieces.last_where(piece => is_drawn_at(piece.kind, point - project(piece.center)))
}
