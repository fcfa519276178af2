import ../rules/exam { Exam }

test "each act starts where the last one ended, and ends where the rules have her" (
  ways: List<(i8, i8)>,
) {
  var state = Exam()
  state.call_next()
  for way in ways {
    var ground = project(state.place)
    before = state.place
    pointed = before.plus(Spot { x: Int(way.0) * 3, y: way.1 })
    move = state.point(pointed) else return
    for act in leading_to(move) { follow(act, before, edit ground) }
    for act in following(move) { follow(act, state.place, edit ground) }
    expect ground.on_floor() == state.place
  }
}

fn follow(act: Act, place: Spot, edit ground: Point) {
  expect act.stance(0.0, :pip, place).ground.on_floor() == ground.on_floor()
  ground = act.stance(1.0, :pip, place).ground
}

test "the somersault is Pip's, even in Greta's body" {
  (takeoff, landing) = (Spot {}, Spot { x: 200 })
  jump = Jump {
    pupil: :pip,
    body: :lanky,
    takeoff,
    intended: landing,
    unhindered: landing,
    actual: landing,
  }

  expect in_flight(jump, 1.0).spin == 360.0
  expect in_flight(Jump { ..jump, pupil: :greta }, 1.0).spin == 0.0
}
