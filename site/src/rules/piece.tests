test "a mat has corners and a hoop doesn't, and toes may hang over either" {
  mat = Piece(:mat, 0, 0)
  expect mat.holds(Spot { x: 108, y: -103 }) and not mat.holds(Spot { x: 109 })
  hoop = Piece(:hoop, 0, 0)
  expect hoop.holds(Spot { x: 63 }) and not hoop.holds(Spot { x: 50, y: 50 })
}

test "a run stops at the edge" {
  mat = Piece(:mat, 0, 0)
  expect mat.end_of_run(Spot {}, Spot { x: 70, y: 10 }) == Spot { x: 70, y: 10 }
  expect mat.end_of_run(Spot {}, Spot { x: 200 }) == Spot { x: 105 }
}

test "a run that's too long ends on its line and near the edge, whatever the piece or direction" (
  kind: Kind,
) {
  (ground, from) = (Piece(kind, 1000, 300), Spot { x: 1020, y: 285 })
  length = each(260, 500)
  for degrees in 0..360 by 5 {
    angle = F64(degrees).to_radians()
    end = ground.end_of_run(from, heading(angle, length))
    gone = from.way_to(end)
    expect ground.holds(end)
    expect gone.way_to(heading(angle, gone.length())).length() <= 2
    expect not ground.holds(from.plus(heading(angle, gone.length() + length / 40 + 3)))
  }
}

fn heading(angle: F64, length: Int) -> Spot {
  (x, y) = (angle.cos() * F64(length), angle.sin() * F64(length))
  Spot { x: x.round().to_int_clamped(), y: y.round().to_int_clamped() }
}

test "no spot of a top is nearer than the one that's found" (kind: Kind, x: i8, y: u8) {
  (shape, spot) = (Piece(kind, 1000, 300), Spot { x: 1000 + Int(x), y: 300 + Int(y) })
  var least = Int.max_value()
  for across in -kind.width / 2..=kind.width / 2 {
    var deep = min(Int(y), kind.depth / 2)
    while kind.is_round and 4 * (across * across + deep * deep) > kind.width * kind.width {
      deep -= 1
    }

    least = min(least, spot.way_to(shape.center.plus(Spot { x: across, y: deep })).length())
  }

  expect (spot.way_to(shape.nearest_on_top(spot)).length() - least).abs() <= 2
}
