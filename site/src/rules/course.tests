test "a mat has corners and a hoop doesn't, and toes may hang over either" {
  mat = piece(:mat, 0, 0)
  expect mat.holds(Spot { x: 108, y: -103 }) and not mat.holds(Spot { x: 109 })
  hoop = piece(:hoop, 0, 0)
  expect hoop.holds(Spot { x: 63 }) and not hoop.holds(Spot { x: 50, y: 50 })
}

test "a run stops at the edge" {
  mat = piece(:mat, 0, 0)
  expect mat.end_of_run(Spot {}, Spot { x: 70, y: 10 }) == Spot { x: 70, y: 10 }
  expect mat.end_of_run(Spot {}, Spot { x: 200 }) == Spot { x: 105 }
}

test "no pieces overlap" (round: Round) {
  pieces = round.pieces()
  for x in 0..spot.gym_length by 10 {
    for y in 0..spot.gym_depth by 10 {
      expect pieces.count(piece => piece.holds(Spot { x, y })) <= 1
    }
  }
}
