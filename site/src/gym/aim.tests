import json
import random
import test_tabs { BrowserTab, css, wait }
import ../rules/history { History, Turn }
import ../rules/players
import ../rules/spot { Spot }
import ../steps { attributes, begin, click, feet, gym, hover, open_phone, resume, send, settle }
import ../steps { save, view_box }

with test_tabs

test "the target says whether she'll run or jump, and stops at the reach that she believes in" {
  tab = begin()
  hover(tab, 200, 300)
  expect tab.texts(css(".reticle")) == ["Run"]
  hover(tab, 430, 220)
  expect tab.texts(css(".reticle")) == ["Jump 2.00 m"]
  hover(tab, 900, 340)
  expect tab.texts(css(".reticle")) == ["Flat out: 3.20 m"]
  expect attributes(tab, ".reticle", ["transform"]) == "translate(590 469)"
}

test "the forecast shows only when it's asked for, and comes true" {
  tab = begin()
  hover(tab, 430, 340)
  expect tab.count(css(".forecast")) == 0
  tab.click("Show where she’ll land")
  hover(tab, 526, 340)
  expect tab.texts(css(".forecast")) == ["✕"]
  hover(tab, 430, 340)
  expect tab.texts(css(".forecast")) == ["✓"]
  expect attributes(tab, ".forecast", ["transform"]) == "translate(520 439)"
  send(tab, 430, 340)
  expect attributes(tab, ".past .miss", ["d"]) == "M430 469L520 439"
}

test "the forecast stays on, or off, through a reload" {
  tab = begin()
  for forecasts in [1, 0] {
    tab.click("Show where she’ll land")
    tab.reload()
    hover(tab, 430, 340)
    expect tab.count(css(".forecast")) == forecasts
  }
}

test "the keyboard aims and jumps" {
  tab = begin()
  tab.press("enter")
  settle()
  expect feet(tab) == "270 469"
  for _ in 0..4 { tab.press("left") }
  tab.press("shift+right")
  expect tab.texts(css(".reticle")) == ["Jump 1.62 m"]
  tab.press("shift+left")
  tab.press("enter")
  settle()
  expect feet(tab) == "520 439"
}

test "a finger slides to aim, and she jumps when it lifts, but not if it's interrupted" {
  tab = begin()
  tab.finger_down(gym(), 430.0, 469.0)
  tab.cancel_touch()
  settle()
  expect feet(tab) == "270 469"
  tab.finger_down(gym(), 700.0, 400.0)
  tab.finger_move(gym(), 430.0, 469.0)
  tab.finger_up()
  settle()
  expect feet(tab) == "520 439"
}

test "an arrow key takes the focus back to the gym" {
  tab = begin()
  tab.click("Sound")
  tab.press("right")
  expect tab.is_focused(gym())
}

test "a double click that closes a dialog doesn't make her jump" {
  (opener, closer) = each(("Report card", "Close"), ("Start over", "Cancel"))
  tab = begin()
  tab.click(opener)
  settle()
  tab.double_click(closer)
  settle()
  tab.click("Report card")
  expect tab.texts(css(".pip .tally")) == ["0 jumps, 0 stars, 0 falls"]
}

fn moves_made(tab: BrowserTab) -> List<Turn> {
  json.decode<History>(tab.stored(:tab, "history") else "").turns
    .filter(turn => turn != :called_next)
}

type Device = mouse | finger

// Presses whatever is at this pixel of the page.
fn press_at(tab: BrowserTab, at: Point, device: Device, held: Duration = 0ms) {
  put_down(tab, at, device)
  wait(held)
  lift(tab, device)
}

fn put_down(tab: BrowserTab, at: Point, device: Device) {
  front = if tab.count(css("dialog")) == 0 { css("html") } else { css("dialog") }
  corner = tab.bounding_box(front)
  (x, y) = (at.x - corner.x, at.y - corner.y)
  match device {
    :mouse => {
      tab.point_at(front, x, y)
      tab.pointer_down()
    }
    :finger => tab.finger_down(front, x, y)
  }
}

fn lift(tab: BrowserTab, device: Device) {
  match device {
    :mouse => tab.pointer_up()
    :finger => tab.finger_up()
  }
}

fn middle_of(tab: BrowserTab, target: Str) -> Point {
  box = tab.bounding_box(target)
  Point { x: box.x + box.width / 2.0, y: box.y + box.height / 2.0 }
}

// Everything that can be clicked over the gym, in a crossing or just before one.
type Clickable = own_mat | floor | story_button | close | cancel | backdrop

// Opens the page with that thing showing, and says where it is.
fn bring_up(thing: Clickable) -> (BrowserTab, Point) {
  tab = if thing == :story_button { resume(History {}) } else { begin() }
  if thing is :close | :backdrop { tab.click("Report card") }
  if thing == :cancel { tab.click("Start over") }
  settle()
  at = match thing {
    :own_mat => middle_of(tab, css(".figure.lanky .shadow"))
    :floor => middle_of(tab, gym())
    :story_button => middle_of(tab, "Swap bodies")
    :close => middle_of(tab, "Close")
    :cancel => middle_of(tab, "Cancel")
    :backdrop => Point { x: 70.0, y: 300.0 }
  }

  (tab, at)
}

test "whatever is double-clicked, the second half moves nobody, but a later click does" {
  set_time_limit(120s)
  (tab, at) = bring_up(Clickable.all[each(0..Clickable.all.size)])
  (device, pause, slip) = each((Device.mouse, 400ms, 2.0), (Device.finger, 250ms, 15.0))
  press_at(tab, at, device)
  moves = moves_made(tab)
  wait(pause)
  press_at(tab, at + Point { x: slip }, device)
  settle()
  expect moves_made(tab) == moves
  press_at(tab, at, device)
  expect moves_made(tab).size == moves.size + 1
}

// The pixel of the page that shows this spot now.
fn pixel_of(tab: BrowserTab, spot: Spot) -> Point {
  (box, view) = (tab.bounding_box(gym()), view_box(tab, "#gym"))
  Point { x: box.x, y: box.y }
    + (picture.project(spot) - Point { x: view[0] }) * (box.width / view[2])
}

test "a double tap that begins just before the swap ends makes one run" {
  set_time_limit(120s)
  device = each(Device.finger, Device.mouse)
  tab = open_phone(390, 844)
  tab.tap("Swap bodies")
  wait(1300ms)
  at = pixel_of(tab, Spot { x: 305, y: 340 })
  press_at(tab, at, device, held: 130ms)
  wait(240ms)
  press_at(tab, at, device, held: 130ms)
  settle()
  expect moves_made(tab) == [:pointed(305, 340)]
  expect tab.texts(css(".coach header span")) == ["0 stars, 0 falls"]
}

test "whenever a double tap begins as the swap ends, it makes one move at most" {
  set_time_limit(5m)
  device = each(Device.finger, Device.mouse)
  tab = open_phone(390, 844)
  for tenths in 8..=21 {
    tab.set_frame_rate(10)
    tab.tap("Swap bodies")
    wait(100ms * tenths)
    at = pixel_of(tab, Spot { x: 305, y: 340 })
    press_at(tab, at, device, held: 130ms)
    if tenths == 21 { expect moves_made(tab) == [:pointed(305, 340)] }
    wait(240ms)
    press_at(tab, at, device, held: 130ms)

    // The swap takes 1.4 s, so from 1 s on she's ready by the time that the second half lifts.
    expect (if tenths < 10 { 0 } else { 1 }) <= moves_made(tab).size <= 1
    save(tab, none)
    tab.reload()
  }
}

// Most presses come back to the place of one of the last two. The rest ask for a step or a jump.
fn next_place(tab: BrowserTab, earlier: [Point], edit dice: random.Rng) -> Point {
  if earlier.size >= 2 and dice.below(5) < 3 {
    return earlier[earlier.size - 1 - dice.below(2)] + Point { x: F64(dice.below(7) - 3) }
  }

  exam = json.decode<History>(tab.stored(:tab, "history") else "").replay()
  step = Spot { x: dice.below(81) - 40, y: dice.below(81) - 40 }
  pixel_of(tab, if dice.below(6) == 0 { players.next_point(exam) } else { exam.place.plus(step) })
}

test "in a flurry, a press moves her if she's ready, unless one just there and just now has" {
  set_time_limit(5m)
  device = each(Device.finger, Device.mouse)
  var dice = random.new(Int(device))
  tab = begin()
  tab.set_frame_rate(20)
  var now = 0ms, places = List<Point>(), movers = List<(Duration, Point)>(), doubles = 0
  for _ in 0..60 {
    at = next_place(tab, places, edit dice)
    places.push(at)
    is_double = movers.any(((then, place)) => {
      now - then <= 500ms and (at.x - place.x).hypot(at.y - place.y) <= 30.0
    })

    // No two presses are exactly half a second apart.
    (held, pause) = (60ms * dice.below(4), 60ms * (1 + dice.below(4)))
    put_down(tab, at, device)
    wait(held)
    should_move = not is_double and tab.count(css(".reticle")) == 1
    lift(tab, device)
    if should_move { movers.push((now, at)) }
    if is_double { doubles += 1 }
    expect moves_made(tab).size == movers.size
    wait(pause)
    now += held + pause
  }

  expect movers.size >= 5 and doubles >= 2
}

test "a press that was taken back can be tried again at once" {
  tab = begin()
  if each(true, false) {
    tab.finger_down(gym(), 430.0, 469.0)
    tab.cancel_touch()
  } else {
    hover(tab, 430, 340)
    tab.pointer_down()
    tab.point_at(gym(), 430.0, -20.0)
    tab.pointer_up()
  }

  send(tab, 430, 340)
  expect moves_made(tab) == [:pointed(430, 340)]
}

test "a click that came while she was in the air can be tried again at once" {
  tab = begin()
  click(tab, 430, 340)
  wait(900ms)
  press_at(tab, middle_of(tab, gym()), :mouse)
  expect moves_made(tab).size == 1
  wait(350ms)
  press_at(tab, middle_of(tab, gym()), :mouse)
  expect moves_made(tab).size == 2
}

test "a quick click somewhere else isn't half of a double click" {
  tab = begin()
  tab.click("Report card")
  tab.click("Close")
  send(tab, 430, 340)
  expect feet(tab) == "520 439"
}

test "a resting finger that lifts doesn't take the aim from the one that's aiming" {
  tab = begin()
  tab.finger_down(gym(), 700.0, 400.0, finger: 1)
  tab.finger_down(gym(), 430.0, 469.0, finger: 2)
  tab.finger_up(finger: 1)
  expect tab.texts(css(".reticle")) == ["Jump 1.60 m"]
  tab.finger_up(finger: 2)
  settle()
  expect feet(tab) == "520 439"
}

test "the last finger down makes the one move, in whatever order three are lifted" {
  set_time_limit(120s)
  order = each([1, 2, 3], [1, 3, 2], [2, 1, 3], [2, 3, 1], [3, 1, 2], [3, 2, 1])
  tab = begin()
  for finger in 1..=3 {
    tab.finger_down(gym(), F64(730 - finger * 100), 469.0, finger: finger)
  }

  var expected = List<Turn>()
  for finger in order {
    tab.finger_up(finger: finger)
    settle()
    if finger == 3 { expected.push(:pointed(430, 340)) }
    expect moves_made(tab) == expected
  }
}
