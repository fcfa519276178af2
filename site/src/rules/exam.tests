import ./course { CourseNumber }
import ./flights { Crash, flights_in }
import ./obstacle { Obstacle }
import ./players { corrected, cross, next_point, play_wildly }

const first_mat = Spot { x: 530, y: 330 }

fn begun() -> Exam {
  var exam = Exam()
  exam.call_next()
  exam
}

test "nobody moves before the first swap" {
  var exam = Exam()
  expect exam.point(first_mat) is none
}

test "pointing straight at the first mat is a fall, which still teaches her" {
  var exam = begun()
  _ = exam.point(first_mat)
  expect exam.entries.size == 1 and exam.entries[0].surface is none
  expect exam.place == starting_spot
  expect exam.pair.habit_of(:pip).strength == 356
}

test "a run is misjudged too, but isn't a jump" {
  var exam = begun()
  _ = exam.point(Spot { x: 206, y: 340 })
  expect exam.place == Spot { x: 170, y: 360 }
  expect exam.entries.is_empty() and exam.pair.habit_of(:pip).strength == 320
}

test "a run off the back of the start mat pulls up at its edge" {
  var exam = begun()
  _ = exam.point(Spot { x: 100, y: 340 })
  expect exam.place == Spot { x: 45, y: 385 } and exam.entries.is_empty()
}

test "a run out of a hoop pulls up at its rim" {
  var exam = begun()
  _ = exam.point(Spot { x: 431, y: 366 })
  _ = exam.point(Spot { x: 696, y: 449 })
  expect exam.place == Spot { x: 789, y: 460 } and exam.footing.kind == :hoop
  _ = exam.point(Spot { x: 848, y: 460 })
  expect exam.place == Spot { x: 851, y: 453 }
  expect exam.entries.map(entry => (entry.surface, entry.has_star))
    == [(some(:mat), false), (some(:hoop), true)]
}

// Heading for (-73, 408) would take her to (48, 384), but saved games depend on where she stops.
test "a run that would end beyond a wall heads for the nearest spot on that wall" {
  var exam = begun()
  _ = exam.point(Spot { x: 50, y: 340 })
  expect exam.place == Spot { x: 48, y: 396 } and exam.entries.is_empty()
}

test "a hoop gives its star only once" {
  var exam = begun()
  while exam.footing.kind != :hoop { _ = exam.point(next_point(exam)) }
  hoop = exam.footing.center
  _ = exam.point(corrected(exam, first_mat))
  _ = exam.point(corrected(exam, hoop))
  expect exam.footing.kind == :hoop
  expect exam.entries.map(entry => entry.has_star) == [false, true, false, false]
}

test "the next runner isn't called while someone is crossing" {
  var exam = begun()
  exam.call_next()
  expect exam == begun()
}

test "every star can be had without a fall, and the pupils swap as they go" {
  var exam = Exam(), starters = List<Text>()
  while not exam.is_over() {
    exam.call_next()
    starters.push("{exam.round.number} {exam.pupil().name} {exam.runner.name}")
    cross(edit exam)
  }

  expect starters
    == ["1 pip lanky", "1 greta tiny", "2 greta lanky", "2 pip tiny", "3 pip lanky", "3 greta tiny"]
  expect exam.entries.count(entry => entry.has_star) == 18
  expect exam.entries.all(entry => entry.surface is not none)

  // The third and the seventh landings of the last crossing are on charged mats.
  expect exam.entries[exam.entries.size - 10..].map(entry => entry.jump.pupil)
    == [:greta, :greta, :greta, :pip, :pip, :pip, :pip, :greta, :greta, :greta]

  over = copy exam
  exam.call_next()
  expect exam == over
}

test "wild pointing never leaves her unable to finish" (ways: List<(i8, i8)>) {
  var exam = Exam()
  while not exam.is_over() {
    exam.call_next()
    for way in ways {
      _ = exam.point(exam.place.plus(Spot { x: Int(way.0) * 4, y: Int(way.1) * 2 }))
    }

    cross(edit exam)
  }
}

test "jumping back to the start mat swaps nobody" {
  var exam = begun()
  _ = exam.point(corrected(exam, first_mat))
  _ = exam.point(corrected(exam, starting_spot))
  expect exam.entries.map(entry => entry.surface) == [some(:mat), some(:start)]
  expect exam.pupil() == :pip
}

// Pip is about to cross the ordinary test's first round, with this obstacle added to it.
fn facing(obstacle: Obstacle) -> Exam {
  borrowed = Layout(ordinary_test.borrowed.pieces, [obstacle])
  var exam = Exam(Course { ..ordinary_test, borrowed })
  exam.call_next()
  exam
}

test "a hit is a fall, even if she would have won a star, and the star stays in its hoop" {
  var exam = facing(Obstacle { kind: :banner, x: 675 })
  _ = exam.point(Spot { x: 431, y: 366 })
  _ = exam.point(Spot { x: 696, y: 449 })
  expect exam.entries[1].jump.actual == Spot { x: 675, y: 403 }
  expect exam.entries[1].surface is none and not exam.entries[1].has_star
  expect exam.place == Spot { x: 529, y: 330 }
  expect exam.layout().pieces.count(piece => exam.has_star_on(piece)) == 3
}

test "a run that's headed through a hurdle ends where it would without one" {
  var exam = facing(Obstacle { kind: :hurdle, x: 340 }), plain = begun()
  pointed = Spot { x: 338, y: each(300, 352, 440) }
  expect exam.point(pointed) == plain.point(pointed)
  expect exam.entries.is_empty() and exam.place != starting_spot
}

test "every jump of a wild sports day ends as it does when it's followed step by step" (
  number: CourseNumber,
  seed: Int,
) {
  for flight in flights_in(play_wildly(seed, number: number).exam) {
    (entry, jump) = (flight.entry, flight.entry.jump)
    expect flight.crash
      == jump.hit().map(hit => Crash { thing: hit.obstacle.kind.name, by: hit.by, at: jump.actual })
    expect flight.stopped_by() == jump.stopped_by().map(kind => Text(kind.name))
    if flight.crash is none { expect jump.actual == flight.end.kept_in_gym() }
    if flight.is_stopped() { expect entry.surface is none and not entry.has_star }
  }
}
