// Every course can be crossed by a player whose pointing is 10 cm off.
import random { Rng }
import ../gym/picture { project }
import ../gym/sides { spot_meant }
import ./course { CourseNumber, Round }
import ./exam { Exam }
import ./layout { Layout }
import ./legs { Body }
import ./pair { Pair }
import ./piece { Piece }
import ./route_player { hop_from, is_at_takeoff, is_safe_jump, point_along, point_for }
import ./route_player { route_of, slips }
import ./sports_day { Hop, course_for, design }
import ./spot { Spot }

// Each point is 10 cm off, in a direction that the dice choose.
fn cross_shakily(edit exam: Exam, edit dice: Rng) {
  route = route_of(exam)
  for _ in 0..80 {
    if exam.phase == :across { return }
    shaken = point_along(route, exam).plus(slips[1 + dice.below(slips.size - 1)])
    move = exam.point(spot_meant(project(shaken), exam.layout(), exam.footing))
    expect move is not some(:leap(entry)) or entry.surface is not none
  }

  panic("she's stuck on the {exam.footing.kind.noun} at {exam.place.x}")
}

test "on every course, a shaky player wins every star without a fall" {
  set_time_limit(120s)
  for number in 1..=999 {
    var exam = Exam(course_for(number)), dice = random.new(number)
    while not exam.is_over() {
      exam.call_next()
      cross_shakily(edit exam, edit dice)
    }

    expect (number, exam.entries.count(entry => entry.has_star)) == (number, 18)
    expect exam.entries.all(entry => entry.surface is not none)
  }
}

test "wild pointing never leaves her unable to finish" (number: CourseNumber, seed: Int) {
  var exam = Exam(course_for(number)), dice = random.new(seed)
  while not exam.is_over() {
    exam.call_next()
    for _ in 0..dice.below(60) {
      _ = exam.point(exam.place.plus(Spot { x: dice.below(701) - 300, y: dice.below(501) - 250 }))
    }

    cross_shakily(edit exam, edit dice)
  }
}

// The pupils have swapped, and each has made this many jumps since. 25 is enough to learn it all.
fn after_practice(jumps: Int) -> Pair {
  var pair = Pair()
  pair.swap()
  for _ in 0..jumps {
    for body in Body.all { _ = pair.jump(body, Spot {}, Spot { x: 100 }, []) }
  }

  pair
}

// From the rim of her piece, she gets near the take-off even if every slip is the worst one.
fn can_run_up(hop: Hop, footing: Piece, pair: Pair, body: Body, outward: Spot) -> Bool {
  var place = footing.end_of_run(footing.center, outward)
  for _ in 0..8 {
    if is_at_takeoff(place, hop) { return true }
    (from, aimed) = (place, point_for(hop, pair, body, footing, place))
    ends = slips.map(slip => {
      footing.end_of_run(from, from.way_to(pair.foresee(body, from, aimed.plus(slip), []).actual))
    })

    place = ends.max_by(end => end.way_to(hop.takeoff).length()) else panic("there are no slips")
  }

  false
}

test "every piece of every course has a safe way on, however well she knows her legs" {
  set_time_limit(120s)
  (pair, body) = (after_practice(each(0, 3, 25)), each(Body.tiny, Body.lanky))
  round = each(Round.borrowed, Round.returned, Round.charged)
  var unfair = List<(Int, Piece)>()
  for number in 1..=999 {
    made = design(number, round)
    layout = Layout(made.pieces, made.obstacles)
    for at, piece in made.pieces {
      if piece.kind == :finish { continue }
      hop = hop_from(piece, made.route, layout, pair, body)
      outward = slips[1 + (number + at) % (slips.size - 1)].scaled(24, 1)
      if not (can_run_up(hop, piece, pair, body, outward)
          and is_safe_jump(hop, layout, pair, body)) {
        unfair.push((number, piece))
      }
    }
  }

  expect unfair == []
}
