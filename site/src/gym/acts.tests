import ../rules/course { CourseNumber }
import ../rules/exam { Exam }
import ../rules/legs { Body }
import ../rules/players { play_wildly }
import ../rules/sports_day { course_for }
import ./figure { head_of }

test "each act starts where the last one ended, and ends where the rules have her" (
  ways: List<(i8, i8)>,
) {
  var state = Exam(course_for(each(none, some(1))))
  state.call_next()
  for way in ways {
    var ground = project(state.place)
    before = state.place
    pointed = before.plus(Spot { x: Int(way.0) * 3, y: way.1 })
    move = state.point(pointed) else return
    for act in leading_to(move, state.layout().obstacles) { follow(act, before, edit ground) }
    for act in following(move, state.layout().obstacles) { follow(act, state.place, edit ground) }
    expect ground.on_floor() == state.place
  }
}

fn follow(act: Act, place: Spot, edit ground: Point) {
  expect act.stance(0.0, :pip, place).ground.on_floor() == ground.on_floor()
  ground = act.stance(1.0, :pip, place).ground
}

test "the somersault is Pip's, even in Greta's body" {
  (takeoff, landing) = (Spot {}, Spot { x: 200 })
  jump = Jump {
    pupil: :pip,
    body: :lanky,
    takeoff,
    intended: landing,
    unhindered: landing,
    actual: landing,
  }

  expect in_flight(jump, 1.0).spin == 360.0
  expect in_flight(Jump { ..jump, pupil: :greta }, 1.0).spin == 0.0
}

// The top of her hair, which is a bun on the tiny body.
fn head_height(body: Body, stance: Stance) -> F64 {
  stance.ground.y - head_of(body, stance).y + (if body == :tiny { 34.0 } else { 21.5 })
}

test "her flight is seen to clear each obstacle, or to hit it, as the rules say" (
  number: CourseNumber,
) {
  played = play_wildly(0, number: number).exam
  for entry in played.entries {
    (jump, obstacles) = (entry.jump, played.course.layout(entry.round).obstacles)
    for obstacle in obstacles.filter(it => it.is_reached(jump.takeoff, jump.actual)) {
      share = F64(obstacle.x - jump.takeoff.x) / F64(jump.actual.x - jump.takeoff.x)
      seen = leading_to(:leap(entry), obstacles)[1].stance(share, jump.pupil, jump.takeoff)
      expect seen.ground.on_floor().x == obstacle.x and seen.spin == 0.0

      // A head is drawn to within a centimeter, and `by` is rounded up to one.
      (out, within) = match obstacle.kind {
        :hurdle => (60.0 - seen.lift, 0.001)
        :banner => (head_height(jump.body, seen) - 240.0, 1.0)
      }

      if jump.hit() is some(hit) and hit.obstacle == obstacle {
        expect F64(hit.by - 1) - within < out < F64(hit.by) + within
      } else {
        expect out < within
      }
    }
  }
}

// On course 1, she's sent to each of these spots in turn. This is how the last move is acted out.
fn script_after(points: [(Int, Int)]) -> List<Act> {
  var state = Exam(course_for(1)), script = List<Act>()
  state.call_next()
  for (x, y) in points {
    move = state.point(Spot { x, y }) else panic("she's crossing")
    script = leading_to(move, state.layout().obstacles) + following(move, state.layout().obstacles)
  }

  script
}

// How high she is as each act begins and ends.
fn lifts_in(script: [Act]) -> List<Text> {
  script.map(act => [0.0, 1.0].map(at => act.stance(at, :pip, Spot {}).lift.to_fixed(0)).join("-"))
}

test "she drops from where she hit the banner, and hops the hurdle on her way back" {
  script = script_after([(700, 340)])
  expect lifts_in(script) == ["0-0", "0-78", "78-0", "0-0", "0-0"]
  expect script[4].stance((675.0 - 380.0) / (675.0 - 270.0), :pip, Spot {}).lift > 60.0
}

test "past a hurdle, the wall behind the start stops her in the air, and she drops" {
  script = script_after([(400, 366), (450, 366), (480, 330), (100, 330)])
  expect script[..] is [:crouching(_), :soaring(_), :dropping(_), :sprawling(_), :returning(_, _)]
  expect lifts_in(script) == ["0-0", "0-9", "9-0", "0-0", "0-0"]
  expect script[3].stance(0.0, :pip, Spot {}).ground.on_floor() == Spot { x: 0, y: 389 }
}

test "past a hurdle, the back wall lets her fly her whole arc down to the floor" {
  script = script_after([(480, 100)])
  expect script[..] is [:crouching(_), :soaring(_), :sprawling(_), :returning(_, _)]
  expect lifts_in(script) == ["0-0", "0-0", "0-0", "0-0"]
  expect script[2].stance(0.0, :pip, Spot {}).ground.on_floor() == Spot { x: 523, y: 0 }
}
