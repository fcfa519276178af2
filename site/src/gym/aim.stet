// Where the player is pointing.
import ../game
import ./camera
import ./picture { Point }

// This is measured from the view's corner, so that it stays under the mouse as the camera moves.
var pointer: Point? = none

// The mouse or the finger that's down. She goes when it lifts, so a finger can aim first.
var pressed_id: Int? = none

pub live spot = @pointer.map(point => (point + Point { x: camera.left }).on_floor())

pub fn follow(event: PointerEvent) {
  if @pressed_id is some(id) and id != event.id { return }
  is_inside = 0.0 <= event.x <= event.width and 0.0 <= event.y <= event.height
  point = Point { x: event.x, y: event.y } * (camera.width / event.width)
  @pointer = if is_inside { point } else { none }
}

pub fn press(event: PointerEvent) {
  if event.button != 0 { return }
  @pressed_id = event.id
  follow(event)
}

pub fn release(event: PointerEvent) {
  if @pressed_id != event.id { return }
  follow(event)
  go()
  @pressed_id = none
}

pub fn cancel() { (@pointer, @pressed_id) = (none, none) }

fn go() {
  if @spot is some(spot) { game.point(spot) }
}
