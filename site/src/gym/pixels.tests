// Presses by the page's pixels, for tests in which it matters that two fall on the same one,
// whatever has come to be drawn there.
import test_tabs { BrowserTab, css, wait }
import ../rules/spot { Spot }
import ../steps { gym, view_box }
import ./picture { Point }

pub type Device = mouse | finger

// Presses whatever is at this pixel of the page.
pub fn press_at(tab: BrowserTab, at: Point, device: Device, held: Duration = 0ms) {
  put_down(tab, at, device)
  wait(held)
  lift(tab, device)
}

pub fn put_down(tab: BrowserTab, at: Point, device: Device) {
  front = if tab.count(css("dialog")) == 0 { css("html") } else { css("dialog") }
  corner = tab.bounding_box(front)
  (x, y) = (at.x - corner.x, at.y - corner.y)
  match device {
    :mouse => {
      tab.point_at(front, x, y)
      tab.pointer_down()
    }
    :finger => tab.finger_down(front, x, y)
  }
}

pub fn lift(tab: BrowserTab, device: Device) {
  match device {
    :mouse => tab.pointer_up()
    :finger => tab.finger_up()
  }
}

pub fn middle_of(tab: BrowserTab, target: Str) -> Point {
  box = tab.bounding_box(target)
  Point { x: box.x + box.width / 2.0, y: box.y + box.height / 2.0 }
}

// The pixel of the page that shows this spot now.
pub fn pixel_of(tab: BrowserTab, spot: Spot) -> Point {
  (box, view) = (tab.bounding_box(gym()), view_box(tab, "#gym"))
  Point { x: box.x, y: box.y }
    + (picture.project(spot) - Point { x: view[0] }) * (box.width / view[2])
}
