import random
import test_tabs { BrowserTab, css, wait }
import ../rules/history { History }
import ../rules/players
import ../rules/spot { Spot }
import ../steps { begin, click, feet, gym, hover, moves_made, open_phone, resume, save, saved_game }
import ../steps { send, settle }
import ./picture { Point }
import ./pixels { Device, lift, middle_of, pixel_of, press_at, put_down }

with test_tabs

test "a double click that closes a dialog doesn't make her jump" {
  (opener, closer) = each(("Report card", "Close"), ("Start over", "Cancel"))
  tab = begin()
  tab.click(opener)
  settle()
  tab.double_click(closer)
  settle()
  tab.click("Report card")
  expect tab.texts(css(".pip .tally")) == ["0 jumps, 0 stars, 0 falls"]
}

// Everything that can be clicked over the gym, in a crossing or just before one.
type Clickable = own_mat | floor | story_button | close | cancel | backdrop

// Opens the page with that thing showing, and says where it is.
fn bring_up(thing: Clickable) -> (BrowserTab, Point) {
  tab = if thing == :story_button { resume(History {}) } else { begin() }
  if thing is :close | :backdrop { tab.click("Report card") }
  if thing == :cancel { tab.click("Start over") }
  settle()
  at = match thing {
    :own_mat => middle_of(tab, css(".figure.lanky .shadow"))
    :floor => middle_of(tab, gym())
    :story_button => middle_of(tab, "Swap bodies")
    :close => middle_of(tab, "Close")
    :cancel => middle_of(tab, "Cancel")
    :backdrop => Point { x: 70.0, y: 300.0 }
  }

  (tab, at)
}

test "whatever is double-clicked, the second half moves nobody, but a later click does" {
  set_time_limit(120s)
  (tab, at) = bring_up(Clickable.all[each(0..Clickable.all.size)])
  (device, pause, slip) = each((Device.mouse, 400ms, 2.0), (Device.finger, 250ms, 15.0))
  press_at(tab, at, device)
  moves = moves_made(tab)
  wait(pause)
  press_at(tab, at + Point { x: slip }, device)
  settle()
  expect moves_made(tab) == moves
  press_at(tab, at, device)
  expect moves_made(tab).size == moves.size + 1
}

test "a double tap that begins just before the swap ends makes one run" {
  set_time_limit(120s)
  device = each(Device.finger, Device.mouse)
  tab = open_phone(390, 844)
  tab.tap("Swap bodies")
  wait(1300ms)
  at = pixel_of(tab, Spot { x: 305, y: 340 })
  press_at(tab, at, device, held: 130ms)
  wait(240ms)
  press_at(tab, at, device, held: 130ms)
  settle()
  expect moves_made(tab) == [:pointed(305, 340)]
  expect tab.texts(css(".coach header span")) == ["0 stars, 0 falls"]
}

test "whenever a double tap begins as the swap ends, it makes one move at most" {
  set_time_limit(5m)
  device = each(Device.finger, Device.mouse)
  tab = open_phone(390, 844)
  for tenths in 8..=21 {
    tab.set_frame_rate(10)
    tab.tap("Swap bodies")
    wait(100ms * tenths)
    at = pixel_of(tab, Spot { x: 305, y: 340 })
    press_at(tab, at, device, held: 130ms)
    if tenths == 21 { expect moves_made(tab) == [:pointed(305, 340)] }
    wait(240ms)
    press_at(tab, at, device, held: 130ms)

    // The swap takes 1.4 s, so from 1 s on she's ready by the time that the second half lifts.
    expect (if tenths < 10 { 0 } else { 1 }) <= moves_made(tab).size <= 1
    save(tab, none)
    tab.reload()
  }
}

// Most presses come back to the place of one of the last two. The rest ask for a step or a jump.
fn next_place(tab: BrowserTab, earlier: [Point], edit dice: random.Rng) -> Point {
  if earlier.size >= 2 and dice.below(5) < 3 {
    return earlier[earlier.size - 1 - dice.below(2)] + Point { x: F64(dice.below(7) - 3) }
  }

  exam = saved_game(tab).replay()
  step = Spot { x: dice.below(81) - 40, y: dice.below(81) - 40 }
  pixel_of(tab, if dice.below(6) == 0 { players.next_point(exam) } else { exam.place.plus(step) })
}

test "in a flurry, a press moves her if she's ready, unless one just there and just now has" {
  set_time_limit(5m)
  device = each(Device.finger, Device.mouse)
  var dice = random.new(Int(device))
  tab = begin()
  tab.set_frame_rate(20)
  var now = 0ms, places = List<Point>(), movers = List<(Duration, Point)>(), doubles = 0
  for _ in 0..60 {
    at = next_place(tab, places, edit dice)
    places.push(at)
    is_double = movers.any(((then, place)) => {
      now - then <= 500ms and (at.x - place.x).hypot(at.y - place.y) <= 30.0
    })

    // No two presses are exactly half a second apart.
    (held, pause) = (60ms * dice.below(4), 60ms * (1 + dice.below(4)))
    put_down(tab, at, device)
    wait(held)
    should_move = not is_double and tab.count(css(".reticle")) == 1
    lift(tab, device)
    if should_move { movers.push((now, at)) }
    if is_double { doubles += 1 }
    expect moves_made(tab).size == movers.size
    wait(pause)
    now += held + pause
  }

  expect movers.size >= 5 and doubles >= 2
}

test "a press that was taken back can be tried again at once" {
  tab = begin()
  if each(true, false) {
    tab.finger_down(gym(), 430.0, 469.0)
    tab.cancel_touch()
  } else {
    hover(tab, 430, 340)
    tab.pointer_down()
    tab.point_at(gym(), 430.0, -20.0)
    tab.pointer_up()
  }

  send(tab, 430, 340)
  expect moves_made(tab) == [:pointed(430, 340)]
}

test "a click that came while she was in the air can be tried again at once" {
  tab = begin()
  click(tab, 430, 340)
  wait(900ms)
  press_at(tab, middle_of(tab, gym()), :mouse)
  expect moves_made(tab).size == 1
  wait(350ms)
  press_at(tab, middle_of(tab, gym()), :mouse)
  expect moves_made(tab).size == 2
}

test "a quick click somewhere else isn't half of a double click" {
  tab = begin()
  tab.click("Report card")
  tab.click("Close")
  send(tab, 430, 340)
  expect feet(tab) == "520 439"
}
