// Where the player is pointing.
import storage
import ../game
import ./camera
import ./double_click { Press }
import ./picture { Point }
import ./preview as previews { Preview, preview_of }
import ./sides { spot_meant }

// These are in the picture's units.
const key_step = 10.0
const fine_key_step = 2.0
const first_key_aim = 200.0

// This is measured from the view's corner, so that it stays under the mouse as the camera moves.
var pointer: Point? = none

// The mouse or the finger that's down. She goes when it lifts, so a finger can aim first.
data Hold { id: Int, press: Press }

var current_hold: Hold? = none

live preference = storage.slot("shows-landing", false, area: :tab)
pub live shows_landing = @preference.value

live spot = @pointer.map(point => {
  spot_meant(point + Point { x: camera.left }, game.exam.layout(), game.exam.footing)
})

// This is none unless the player is pointing at the gym, and she's ready to go.
pub live preview: Preview? = if game.is_listening and @spot is some(pointed) {
  preview_of(game.exam, pointed, @shows_landing)
} else {
  none
}

pub fn show_landing(is_shown: Bool) { @preference.set(is_shown) }

// While one pointer is aiming, no other can move the aim or take it away.
fn is_bystander(event: PointerEvent) -> Bool { @current_hold is some(hold) and hold.id != event.id }

pub fn follow(event: PointerEvent) {
  if is_bystander(event) { return }
  is_inside = 0.0 <= event.x <= event.width and 0.0 <= event.y <= event.height
  point = Point { x: event.x, y: event.y } * (camera.width / event.width)
  @pointer = if is_inside { point } else { none }
}

pub fn press(event: PointerEvent) {
  down = Press { x: event.client_x, y: event.client_y, time: Clock.monotonic() }
  if event.button != 0 or double_click.is_second_half(down) { return }
  @current_hold = Hold { id: event.id, press: down }
  follow(event)
}

pub fn release(event: PointerEvent) {
  if is_bystander(event) { return }
  hold = @current_hold.take() else return
  follow(event)

  // She may have become ready while it was down, so only now is it known whether it counts.
  if game.is_listening and @spot is not none { double_click.note(hold.press) }
  go()
}

pub fn cancel(event: PointerEvent) {
  if not is_bystander(event) { (@pointer, @current_hold) = (none, none) }
}

pub fn press_key(event: KeyEvent) {
  if event.ctrl or event.alt or event.meta { return }
  step = if event.shift { fine_key_step } else { key_step }
  match event.key {
    "ArrowLeft" => nudge(Point { x: -step })
    "ArrowRight" => nudge(Point { x: step })
    "ArrowUp" => nudge(Point { y: -step * picture.foreshortening })
    "ArrowDown" => nudge(Point { y: step * picture.foreshortening })
    "Enter" | " " if @pointer is none => nudge(Point {})
    "Enter" | " " => if not event.repeat { go() }
    else => return
  }

  event.prevent_default()
}

// The first key brings up the target, just ahead of her.
fn nudge(by: Point) {
  ahead = picture.project(game.exam.place) + Point { x: first_key_aim - camera.left }
  moved = (@pointer else ahead) + by
  @pointer = Point { x: moved.x.clamp(0.0, camera.width), y: moved.y.clamp(0.0, picture.height) }
}

fn go() {
  if @spot is some(spot) { game.point(spot) }
}
