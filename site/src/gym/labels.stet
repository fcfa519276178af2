// Where the target's label and the forecast's words go, so that both can be read whole.
import ./picture { Point }
import ./preview { Forecast, Preview }

// These are in the picture's units. The margin keeps words out of its rounded corners.
const margin = 12.0
const line_height = 28.0
const mark_size = Point { x: 52.0, y: 33.0 }

// From the middle of a mark on the floor to the middle of its words.
const gap = 31.0

data Area { middle: Point, size: Point }

fn Area.overlaps(self, other: Area) -> Bool {
  (apart, room) = (@middle - other.middle, (@size + other.size) / 2.0)
  apart.x.abs() < room.x and apart.y.abs() < room.y
}

pub type Label { pub readonly text: Text, area: Area }

// Where its line of text stands.
pub fn Label.baseline(self) -> Point { @area.middle + Point { y: 7.0 } }

// It's above the picture's lower edge, and covers none of what's `taken`.
fn Label.fits(self, taken: [Area]) -> Bool {
  @area.middle.y + line_height / 2.0 + margin <= picture.height
    and not taken.any(other => @area.overlaps(other))
}

pub data Labels { target: Label, warning: Label? = none }

// The stretch of the gym that's in view.
pub data Viewport { left: F64, width: F64 }

pub fn Viewport.place_labels(self, preview: Preview) -> Labels {
  forecast = preview.forecast else return Labels { target: @target_label(preview, []) }

  // The forecast's mark is on the floor, so there's always room for a warning above it.
  warning = forecast.warning.map(text => @label_near(text, forecast.mark.raised(gap)))
  var taken: List<Area> = [Area { middle: forecast.mark, size: mark_size }]
  if warning is some(placed) { taken.push(placed.area) }
  Labels { target: @target_label(preview, taken), warning }
}

// It goes under the target if it can, or else over it. `taken` is what the forecast covers, from
// the bottom up.
fn Viewport.target_label(self, preview: Preview, taken: [Area]) -> Label {
  under = @label_near(preview.label, preview.target.raised(-gap))
  if under.fits(taken) { return under }
  over = @label_near(preview.label, preview.target.raised(gap))
  if over.fits(taken) or taken.is_empty() { return over }

  // The forecast is in the way, so the label goes over all of it.
  highest = taken[taken.size - 1].middle
  @label_near(preview.label, Point { x: preview.target.x, y: highest.y - gap })
}

// It's slid sideways as far as it takes to be in view.
fn Viewport.label_near(self, text: Str, near: Point) -> Label {
  // SVG can't measure its text beforehand, so this allows a generous width for each letter.
  width = F64(text.char_count()) * 11.5 + 20.0
  inset = margin + width / 2.0
  x = near.x.clamp(@left + inset, @left + @width - inset)
  Label {
    text,
    area: Area { middle: Point { x, y: near.y }, size: Point { x: width, y: line_height } },
  }
}

test "both are in view, and clear of each other and of the mark" (
  x: u8,
  y: u8,
  to_x: i8,
  to_y: u8,
) {
  viewport = Viewport { left: 300.0, width: 740.0 }
  target = Point { x: 300.0 + F64(x) * 740.0 / 255.0, y: F64(y) * picture.height / 255.0 }
  mark = Point { x: target.x + F64(to_x) * 2.0, y: picture.floor_top + F64(to_y) * 360.0 / 255.0 }
  forecast = Forecast { mark, is_safe: false, warning: "100 cm too high" }
  placed = viewport.place_labels(Preview { target, label: "Flat out: 3.20 m", forecast })
  (label, warning) = (placed.target.area, placed.warning?.area else panic("there's a warning"))
  expect not label.overlaps(warning)
  for area in [label, warning] {
    (first, last) = (area.middle - area.size / 2.0, area.middle + area.size / 2.0)
    expect 300.0 < first.x and last.x < 1040.0 and 0.0 < first.y and last.y < picture.height
    expect not area.overlaps(Area { middle: mark, size: mark_size })
  }
}
