// Spots the second half of a double click or a double tap, which a pointer's events don't mark.
import browser

// The halves are at most this far apart. It's a finger that needs so many pixels.
const longest_pause = 500ms
const longest_slip = 30.0

data Press { x: F64, y: F64, time: MonotonicTime }

var first_half: Press? = none

// This is about the latest press.
pub var is_second_half = false

// The first half may close a dialog, and leave the second to fall on the gym. So this hears every
// press in the window, before any handler does.
task hear_presses {
  window.on_pointerdown(
    event => if event.button == 0 { note(event.client_x, event.client_y) },
    capture: true,
  )
  await until false
}

fn note(x: F64, y: F64) {
  time = Clock.monotonic()
  @is_second_half = @first_half is some(first)
    and time - first.time <= longest_pause
    and (x - first.x).hypot(y - first.y) <= longest_slip
  if not @is_second_half { @first_half = Press { x, y, time } }
}

// The next press then stands by itself.
pub fn forget() { @first_half = none }
