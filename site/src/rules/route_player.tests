// A player for sports day, who follows the route that the course was designed around. The design
// says where to take off and land, but only the game's own rules judge whether that works, with
// each aim read as the page reads it.
import ../gym/picture { project }
import ../gym/sides { spot_meant }
import ./exam { Exam }
import ./layout { Layout }
import ./legs { Body }
import ./pair { Pair }
import ./piece { Piece }
import ./sports_day { Hop, design }
import ./spot { Spot }

// This designs the round afresh, so a test of every course should ask once for each crossing.
pub fn route_of(exam: Exam) -> List<Hop> {
  design(exam.course.number else panic("it's not sports day"), exam.round).route
}

// Where to point now, so as to visit every piece on the route.
pub fn point_along(route: [Hop], exam: Exam) -> Spot {
  hop = hop_from(exam.footing, route, exam.layout(), exam.pair, exam.runner)
  point_for(hop, exam.pair, exam.runner, exam.footing, exam.place)
}

// The ways to be 10 cm off, and the way not to be.
pub const slips: List<Spot> = [Spot {}] + [(10, 0), (8, 6), (6, 8)].flat_map(((x, y)) => [
  Spot { x, y },
  Spot { x: -y, y: x },
  Spot { x: -x, y: -y },
  Spot { x: y, y: -x },
])

// Where to point so that she comes down on `goal`, which undoes her stretch and her veer.
fn aim_for(pair: Pair, body: Body, place: Spot, goal: Spot) -> Spot {
  (habit, way) = (pair.habit_of(pair.pupil_in(body)), place.way_to(goal))
  veer = F64(body.legs.pull - habit.pull) / 1000.0
  scale = F64(habit.strength) / F64(body.legs.strength) / (1.0 + veer * veer)
  (x, y) = ((F64(way.x) - veer * F64(way.y)) * scale, (F64(way.y) + veer * F64(way.x)) * scale)
  place.plus(Spot { x: x.round().to_int_clamped(), y: y.round().to_int_clamped() })
}

// Even the narrowest window shows this much of the gym around her.
fn is_in_narrowest_view(place: Spot, spot: Spot) -> Bool {
  -222 <= spot.x - place.x <= 518 and -441 <= spot.y <= 625
}

pub fn is_at_takeoff(place: Spot, hop: Hop) -> Bool { place.way_to(hop.takeoff).length() <= 18 }

// She jumps if she's near enough to the take-off, and otherwise runs toward it.
pub fn point_for(hop: Hop, pair: Pair, body: Body, footing: Piece, place: Spot) -> Spot {
  if is_at_takeoff(place, hop) { return aim_for(pair, body, place, hop.landing) }
  var pointed = aim_for(pair, body, place, hop.takeoff)
  while not slips.all(
    slip => footing.holds(pointed.plus(slip)) and is_in_narrowest_view(place, pointed.plus(slip))
  ) {
    pointed = footing.center.plus(footing.center.way_to(pointed).scaled(49, 50))
  }

  pointed
}

// The spots of a piece, 6 cm apart, that leave room for a slip. The nearest to `wanted` come first.
fn roomy_spots(piece: Piece, wanted: Spot) -> List<Spot> {
  var spots = List<Spot>()
  for x in -138..=138 by 6 {
    for y in -156..=156 by 6 { spots.push(piece.center.plus(Spot { x, y })) }
  }

  spots.retain(spot => slips.all(slip => piece.holds(spot.plus(slip.scaled(18, 10)))))
  spots.sorted_by(spot => spot.way_to(wanted).length())
}

// The design's jump on from this piece. In legs that she takes for short ones, its aim may fall on
// her own piece's side, which is a run. She then finds another jump between the same two pieces.
pub fn hop_from(footing: Piece, route: [Hop], layout: Layout, pair: Pair, body: Body) -> Hop {
  designed =
    route.first_where(hop => footing.holds(hop.takeoff)) else panic("there's no way on from here")
  if not may_point_at_side(designed, footing, layout, pair, body) { return designed }
  goal = layout.piece_at(designed.landing) else panic("the design lands on the floor")
  landings = roomy_spots(goal, designed.landing)
  for takeoff in roomy_spots(footing, designed.takeoff) {
    for landing in landings {
      if is_safe_jump(Hop { takeoff, landing }, layout, pair, body) {
        return Hop { takeoff, landing }
      }
    }
  }

  panic("her piece's side leaves no safe jump to the {goal.kind.noun} at {goal.center.x}")
}

fn may_point_at_side(hop: Hop, footing: Piece, layout: Layout, pair: Pair, body: Body) -> Bool {
  hop.landing.y > hop.takeoff.y and slips.any(off => {
    aimed = aim_for(pair, body, hop.takeoff.plus(off.scaled(18, 10)), hop.landing)
    slips.any(slip => spot_meant(project(aimed.plus(slip)), layout, footing) != aimed.plus(slip))
  })
}

// Wherever she has got to near the take-off, and whichever way the pointer slips, she lands safely.
pub fn is_safe_jump(hop: Hop, layout: Layout, pair: Pair, body: Body) -> Bool {
  footing = layout.piece_at(hop.takeoff) else return false
  goal = layout.piece_at(hop.landing) else return false
  slips.all(off => {
    place = hop.takeoff.plus(off.scaled(18, 10))
    aimed = aim_for(pair, body, place, hop.landing)
    slips.all(slip => {
      pointed = spot_meant(project(aimed.plus(slip)), layout, footing)
      is_in_narrowest_view(place, pointed)
        and not footing.holds(pointed)
        and goal.holds(pair.foresee(body, place, pointed, layout.obstacles).actual)
    })
  })
}
