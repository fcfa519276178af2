import ./course { Round }
import ./spot { Spot, gym_depth, gym_length }

test "no pieces overlap" (round: Round) {
  pieces = ordinary_test.layout(round).pieces
  for x in 0..gym_length by 10 {
    for y in 0..gym_depth by 10 {
      expect pieces.count(piece => piece.holds(Spot { x, y })) <= 1
    }
  }
}
