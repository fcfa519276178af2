// Where the target's label and the forecast's words go, so that both can be read whole.
import ./picture { Point }

// These are in the picture's units. The margin keeps words out of its rounded corners.
const margin = 12.0
const line_height = 28.0
const mark_size = Point { x: 52.0, y: 33.0 }

// From the middle of a mark on the floor to the middle of its words.
const gap = 31.0

pub data Area { middle: Point, size: Point }

fn Area.overlaps(self, other: Area) -> Bool {
  (apart, room) = (@middle - other.middle, (@size + other.size) / 2.0)
  apart.x.abs() < room.x and apart.y.abs() < room.y
}

// Where a line of text stands in it.
pub fn Area.baseline(self) -> Point { @middle + Point { y: 7.0 } }

// The stretch of the gym that's in view.
pub data Frame { left: F64, width: F64 }

// It's slid sideways as far as it takes to be in view.
fn Frame.area_for(self, text: Str, near: Point) -> Area {
  // SVG can't measure its text beforehand, so this allows a generous width for each letter.
  width = F64(text.char_count()) * 11.5 + 20.0
  inset = margin + width / 2.0
  x = near.x.clamp(@left + inset, @left + @width - inset)
  Area { middle: Point { x, y: near.y }, size: Point { x: width, y: line_height } }
}

// The forecast's mark is on the floor, so there's always room above it.
pub fn Frame.place_warning(self, text: Str, mark: Point) -> Area {
  @area_for(text, mark.raised(gap))
}

// The label goes under the target if it can, or else over it, or else over the whole forecast.
pub fn Frame.place_label(self, text: Str, target: Point, mark: Point?, warning: Area?) -> Area {
  for rise in [-gap, gap] {
    area = @area_for(text, target.raised(rise))
    is_in_the_way = (mark is some(middle) and area.overlaps(Area { middle, size: mark_size }))
      or (warning is some(words) and area.overlaps(words))
    if not is_in_the_way and area.middle.y + line_height / 2.0 + margin <= picture.height {
      return area
    }
  }

  highest = warning?.middle else mark else target
  @area_for(text, Point { x: target.x, y: highest.y - gap })
}

test "both are in view, and clear of each other and of the mark" (
  x: u8,
  y: u8,
  to_x: i8,
  to_y: u8,
) {
  frame = Frame { left: 300.0, width: 740.0 }
  target = Point { x: 300.0 + F64(x) * 740.0 / 255.0, y: F64(y) * picture.height / 255.0 }
  mark = Point { x: target.x + F64(to_x) * 2.0, y: picture.floor_top + F64(to_y) * 360.0 / 255.0 }
  warning = frame.place_warning("100 cm too high", mark)
  label = frame.place_label("Flat out: 3.20 m", target, mark, warning)
  expect not label.overlaps(warning)
  for area in [label, warning] {
    (first, last) = (area.middle - area.size / 2.0, area.middle + area.size / 2.0)
    expect 300.0 < first.x and last.x < 1040.0 and 0.0 < first.y and last.y < picture.height
    expect not area.overlaps(Area { middle: mark, size: mark_size })
  }
}
