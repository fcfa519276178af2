// Whether one box on the screen is inside another, for the page tests to share.
import test_tabs { BoundingBox }

pub fn is_within(inner: BoundingBox, outer: BoundingBox) -> Bool {
  is_within_width(inner, outer) and is_within_height(inner, outer)
}

// This is for something that may have to be scrolled down to, but never sideways.
pub fn is_within_width(inner: BoundingBox, outer: BoundingBox) -> Bool {
  outer.x <= inner.x and inner.x + inner.width <= outer.x + outer.width
}

fn is_within_height(inner: BoundingBox, outer: BoundingBox) -> Bool {
  outer.y <= inner.y and inner.y + inner.height <= outer.y + outer.height
}

// What a window of this size shows.
pub fn window_of(width: Int, height: Int) -> BoundingBox {
  BoundingBox { x: 0.0, y: 0.0, width: F64(width), height: F64(height) }
}

test "a box is within itself, and not once it has moved in any direction" {
  box = window_of(320, 480)
  (x, y) = each((-1.0, 0.0), (1.0, 0.0), (0.0, -1.0), (0.0, 1.0))
  moved = BoundingBox { ..box, x, y }
  expect is_within(box, box) and not is_within(moved, box)
  expect is_within_width(moved, box) == (x == 0.0)
}
