// The shape of each kind of piece, in the picture's units. apparatus.stet draws it from these
// sizes, and sides.stet reads an aim by them.
import ../rules/piece { Kind }
import ./picture { Point, foreshortening }

// From the middle of its top to the edges.
pub fn radii(kind: Kind) -> (F64, F64) {
  half = kind.half_size()
  (F64(half.x), F64(half.y) * foreshortening)
}

pub table side_height(kind: Kind) -> F64 {
  :start or :finish => 14.0
  :mat or :charged  => 16.0
  :bench            => 10.0
  :vault            => 12.0
  :drum             => 28.0
  :hoop             => 0.0
}

pub const corner_radius = 10.0
pub const rim_width = 7.0

// The vaulting box's wooden stack begins a little inside its top, and widens toward the floor.
pub const stack_height = 52.0
pub const stack_inset = 3.0
pub const stack_flare = 8.0
pub const stack_border = 2.0

// `off` is measured from the middle of its top. Shadows and a bench's legs don't count.
pub fn is_drawn_at(kind: Kind, off: Point) -> Bool {
  (rx, ry) = radii(kind)

  // The top and the side together are what the top would cover if it slid down to the floor.
  (x, y) = (off.x.abs(), (off.y - off.y.clamp(0.0, side_height(kind))).abs())
  if kind.is_round {
    rim = if kind == :hoop { rim_width / 2.0 } else { 0.0 }
    return (x / (rx + rim)).hypot(y / (ry + rim)) <= 1.0
  }

  into_corner = max(x - rx + corner_radius, 0.0).hypot(max(y - ry + corner_radius, 0.0))
  into_corner <= corner_radius or (kind == :vault and is_on_stack(x - rx, off.y - ry))
}

// These are measured outward from the top's end, and down from its front edge.
fn is_on_stack(outward: F64, down: F64) -> Bool {
  0.0 <= down <= stack_height + stack_border / 2.0
    and outward <= stack_flare * down / stack_height - stack_inset + stack_border / 2.0
}
