// Where each jump of a game would have ended with no walls, worked out afresh for tests to go by.
import ./exam { Entry, Exam }
import ./legs { Body, learn, misjudge }
import ./spot { Spot }

pub data Flight { entry: Entry, end: Spot }

pub fn Flight.is_stopped(self) -> Bool { @end.x < 0 or @end.x > 2640 or @end.y < 0 or @end.y > 600 }

pub fn flights_in(exam: Exam) -> List<Flight> {
  var habits = [Body.tiny.legs, Body.lanky.legs], flights = List<Flight>()
  for entry in exam.entries {
    jump = entry.jump
    edit habit = habits[if jump.pupil == :pip { 0 } else { 1 }]
    way = misjudge(jump.takeoff.way_to(jump.intended), habit, jump.body.legs)
    flights.push(Flight { entry, end: jump.takeoff.plus(way) })
    habit = learn(habit, jump.body.legs)
  }

  flights
}
