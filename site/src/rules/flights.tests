// Where each jump of a game would have ended with nothing in its way, and what stopped it, worked
// out afresh for tests to go by.
import ./exam { Entry, Exam }
import ./legs { Body, learn, misjudge }
import ./obstacle { Obstacle }
import ./spot { Spot }

// She hit the `thing`, being `by` centimeters out, and came down `at` that spot.
pub data Crash { thing: Text, by: Int, at: Spot }

pub data Flight { entry: Entry, end: Spot, crash: Crash? }

pub fn Flight.stopped_by(self) -> Text? {
  if @crash is some(crash) { return crash.thing }
  if @end.x < 0 or @end.x > 2640 or @end.y < 0 or @end.y > 600 { "wall" } else { none }
}

pub fn Flight.is_stopped(self) -> Bool { @stopped_by() is not none }

pub fn flights_in(exam: Exam) -> List<Flight> {
  var habits = [Body.tiny.legs, Body.lanky.legs], flights = List<Flight>()
  for entry in exam.entries {
    jump = entry.jump
    edit habit = habits[if jump.pupil == :pip { 0 } else { 1 }]
    way = misjudge(jump.takeoff.way_to(jump.intended), habit, jump.body.legs)
    crash = fly(jump.takeoff, way, jump.body, exam.course.layout(entry.round).obstacles)
    flights.push(Flight { entry, end: jump.takeoff.plus(way), crash })
    habit = learn(habit, jump.body.legs)
  }

  flights
}

// Follows her along the gym a centimeter at a time.
fn fly(from: Spot, way: Spot, body: Body, obstacles: [Obstacle]) -> Crash? {
  length = F64(way.x * way.x + way.y * way.y).sqrt().round()
  for step in 1..=way.x.abs() {
    x = if way.x > 0 { from.x + step } else { from.x - step }
    met = obstacles.first_where(obstacle => obstacle.x == x) else continue
    t = F64(step) / F64(way.x.abs())
    feet = length * t * (1.0 - t)
    head = feet + (if body == :tiny { 140.0 } else { 200.0 })

    // The tiny allowance is for the floats, and is less than any real difference can be.
    out = (if met.kind == :hurdle { 60.0 - feet } else { head - 240.0 }) - 0.0000001
    if out <= 0.0 { continue }
    y = from.y + (F64(way.y) * t * 1.0000000001).trunc().to_int_clamped()
    at = Spot { x, y: y.clamp(0, 600) }
    return Crash { thing: met.kind.name, by: out.ceil().to_int_clamped(), at }
  }

  none
}
