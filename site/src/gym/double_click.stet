// Spots the second half of a double click or a double tap, which a pointer's events don't mark.
import browser

// The halves are at most this far apart. It's a finger that needs so many pixels.
const longest_pause = 500ms
const longest_slip = 30.0

// Where in the window a pointer went down, and when.
pub data Press { x: F64, y: F64, time: MonotonicTime }

// The recent presses that have done something. One that came to nothing may be tried again at once.
var first_halves = List<Press>()

// A press outside the gym may close a dialog, and leave its second half to fall on the gym.
task hear_other_presses {
  window.on_pointerdown(
    event => if event.button == 0 and event.target_element?.closest("#gym") is none {
      note(Press { x: event.client_x, y: event.client_y, time: Clock.monotonic() })
    },
    capture: true,
  )
  await until false
}

pub fn note(press: Press) {
  @first_halves.retain(first => press.time - first.time <= longest_pause)
  @first_halves.push(press)
}

pub fn is_second_half(press: Press) -> Bool {
  @first_halves.any(first => {
    press.time - first.time <= longest_pause
      and (press.x - first.x).hypot(press.y - first.y) <= longest_slip
  })
}
