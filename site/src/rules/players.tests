// A practiced player, a clumsy one and a wild one, for tests that have to get across the gym.
import random
import ./course { CourseNumber }
import ./exam { Exam }
import ./history { History }
import ./piece { Kind, Piece }
import ./route_player { point_along, route_of }
import ./sports_day { course_for }
import ./spot { Spot }

// Where to point so that she lands on `goal`, if no obstacle is in the way. It's found by trial, as
// a person would find it.
pub fn corrected(exam: Exam, goal: Spot) -> Spot {
  var pointed = goal
  for _ in 0..12 {
    jump = exam.pair.foresee(exam.runner, exam.place, pointed, [])
    pointed = jump.intended.plus(jump.actual.way_to(goal).scaled(2, 3))
  }

  pointed.kept_in_gym()
}

// Where to point next, so as to visit every piece in turn.
pub fn next_point(exam: Exam) -> Spot {
  if exam.course.number is not none { return point_along(route_of(exam), exam) }
  pieces = exam.layout().pieces
  goal = pieces[(pieces.find(exam.footing) else panic("she's off the course")) + 1]
  pointed = corrected(exam, goal.center)
  if exam.foresee(pointed) is :leap(entry) and is_well_inside(goal, entry.jump.actual) {
    return pointed
  }

  // The goal is too far, so she runs toward the edge first.
  edge = exam.footing.end_of_run(exam.footing.center, exam.footing.center.way_to(goal.center))
  exam.footing.center.plus(exam.footing.center.way_to(edge).scaled(19, 20))
}

// A pointer is only good to a pixel or so, which mustn't decide a landing.
fn is_well_inside(piece: Piece, spot: Spot) -> Bool {
  piece.holds(piece.center.plus(piece.center.way_to(spot).scaled(5, 4)))
}

pub fn cross(edit exam: Exam) {
  for _ in 0..40 {
    if exam.phase == :across { return }
    _ = exam.point(next_point(exam))
  }

  panic("she's stuck on the {exam.footing.kind.noun} at {exam.place.x}")
}

// A game so far: what the player did, and what came of it without any replay.
pub data Playthrough { history: History, exam: Exam }

fn Playthrough.new(number: CourseNumber?) -> Playthrough {
  Playthrough { history: History { course: number }, exam: Exam(course_for(number)) }
}

fn Playthrough.call_next(edit self) {
  @history.turns.push(:called_next)
  @exam.call_next()
}

fn Playthrough.point(edit self, pointed: Spot) {
  @history.turns.push(:pointed(i16(pointed.x), i16(pointed.y)))
  _ = @exam.point(pointed)
}

// Pip crosses this course without a fall.
pub fn play_first_crossing(number: CourseNumber) -> Playthrough {
  var game = Playthrough(number)
  game.call_next()
  while game.exam.phase == :crossing { game.point(next_point(game.exam)) }
  game
}

// Pip falls once at the start of each crossing, and Greta three times. The lanky body also goes
// back to a charged mat, so that Pip starts both crossings of the last round. So neither pupil's
// figures are the same as the other's, or as either body's.
pub fn play_clumsily(crossings: Int) -> Playthrough {
  var game = Playthrough(none)
  for _ in 0..crossings {
    game.call_next()
    falls = if game.exam.pupil() == :pip { 1 } else { 3 }
    for fall in 0..falls {
      game.point(corrected(game.exam, Spot { x: 270 + fall * 40, y: 590 }))
    }

    var goes_back = game.exam.round == :charged and game.exam.runner == :lanky
    while game.exam.phase == :crossing {
      behind = game.exam.footing
      game.point(next_point(game.exam))
      if goes_back and behind.kind == :charged and game.exam.footing != behind {
        game.point(corrected(game.exam, behind.center))
        goes_back = false
      }
    }
  }

  game
}

// The ordinary test, until someone first stands on a piece of this kind.
pub fn play_until_on(kind: Kind) -> Playthrough {
  var game = Playthrough(none)
  while game.exam.phase != :crossing or game.exam.footing.kind != kind {
    if game.exam.phase == :crossing { game.point(next_point(game.exam)) } else { game.call_next() }
  }

  game
}

// A whole game in which every other point is at random, even into the walls.
pub fn play_wildly(seed: Int, number: CourseNumber? = none) -> Playthrough {
  var game = Playthrough(number), dice = random.new(seed)
  while not game.exam.is_over() {
    if game.exam.phase != :crossing { game.call_next() }
    way = Spot { x: dice.below(1001) - 500, y: dice.below(1001) - 500 }
    game.point(game.exam.place.plus(way))

    // On sports day, she needs a run-up before most jumps.
    for _ in 0..(if number is none { 1 } else { 3 }) {
      if game.exam.phase == :crossing { game.point(next_point(game.exam)) }
    }
  }

  game
}
