const takeoff = Spot { x: 1000, y: 300 }
const ahead = Spot { x: 1200, y: 300 }

test "before any swap, both land where they mean to" (body: Body) {
  var pair = Pair()
  expect pair.jump(body, takeoff, ahead, []).actual == ahead
}

test "Pip's jumps teach Pip and not Greta" {
  var pair = Pair()
  pair.swap()
  expect pair.jump(:lanky, takeoff, ahead, []).actual == Spot { x: 1312, y: 238 }
  expect pair.jump(:lanky, takeoff, ahead, []).actual == Spot { x: 1280, y: 256 }
  expect pair.jump(:tiny, takeoff, ahead, []).actual == Spot { x: 1128, y: 325 }
  expect pair.jumps.map(jump => jump.pupil) == [:pip, :pip, :greta]
}

test "what she learns in borrowed legs makes her misjudge her own" {
  var pair = Pair()
  pair.swap()
  for _ in 0..25 { _ = pair.jump(:lanky, takeoff, ahead, []) }
  pair.swap()
  jump = pair.jump(:tiny, takeoff, ahead, [])
  expect jump.pupil == :pip and jump.actual == Spot { x: 1128, y: 325 }
}

test "she tries for no more than she believes she can reach" {
  var pair = Pair()
  pair.swap()
  jump = pair.jump(:lanky, takeoff, Spot { x: 2000, y: 300 }, [])
  expect jump.intended == Spot { x: 1320, y: 300 }
  expect jump.actual == Spot { x: 1500, y: 200 }
}

test "she doesn't try for more because the other pupil would" {
  var pair = Pair()
  pupil = each(Pupil.pip, Pupil.greta)
  if pair.pupil_in(:tiny) != pupil { pair.swap() }
  for _ in 0..25 {
    for body in Body.all { _ = pair.jump(body, takeoff, ahead, []) }
  }

  // She now believes in 320 cm, and the other in 500.
  expect pair.foresee(:tiny, takeoff, Spot { x: 2000, y: 300 }, []).intended
    == Spot { x: 1320, y: 300 }
}

test "a jump that an obstacle stops teaches her as much as any other" {
  var stopped = Pair(), free = Pair()
  stopped.swap()
  free.swap()
  jump = stopped.jump(:lanky, takeoff, ahead, [Obstacle { kind: :hurdle, x: 1050 }])
  expect jump.actual == Spot { x: 1050, y: 291 } and jump.stopped_by() == some(:hurdle)
  expect jump.unhindered == free.jump(:lanky, takeoff, ahead, []).actual
  expect stopped.habit_of(:pip) == free.habit_of(:pip)
}
