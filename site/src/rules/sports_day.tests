import crc

fn described(layout: Layout) -> Text {
  pieces = layout.pieces.map(piece => "{piece.kind.name} {piece.center.x} {piece.center.y}")
  (pieces + layout.obstacles.map(obstacle => "{obstacle.kind.name} {obstacle.x}")).join(", ")
}

fn all_layouts() -> List<Layout> {
  var layouts = List<Layout>()
  for number in 1..=999 {
    made = course_for(number)
    layouts.extend([made.borrowed, made.returned, made.charged])
  }

  layouts
}

test "course 1 begins with the ordinary test's pieces, and four obstacles" {
  first = course_for(1).borrowed
  expect first.pieces == course_for(none).borrowed.pieces
  expect described(first).ends_with("300, hurdle 380, banner 675, hurdle 1750, banner 2090")
}

test "the ordinary test has no number and no obstacles" (round: Round) {
  expect course_for(none).number is none and course_for(none).layout(round).obstacles.is_empty()
}

// If this fails, saved games would play back differently, and friends' cards wouldn't compare.
test "every number gives the layouts that it always has" {
  set_time_limit(120s)
  expect crc.crc32(0, all_layouts().map(described).join("\n")) == 2349215984
}

test "no two layouts are alike, even to the nearest half meter" {
  set_time_limit(120s)
  sketches = all_layouts().map(layout => {
    layout.pieces.map(piece => (piece.center.x / 50, piece.center.y / 50))
  })

  expect Set.of(sketches).size == 2997
}

// The rectangle around everywhere that she can stand on it, toeholds and all.
data Bounds { left: Int, right: Int, back: Int, front: Int }

fn bounds(piece: Piece) -> Bounds {
  (x, y) = (piece.center.x, piece.center.y)
  (across, deep) = (piece.kind.width / 2 + 8, piece.kind.depth / 2 + 8)
  Bounds { left: x - across, right: x + across, back: y - deep, front: y + deep }
}

fn Bounds.overlaps(self, other: Bounds) -> Bool {
  @left <= other.right and other.left <= @right and @back <= other.front and other.back <= @front
}

test "every round of every course has what it should, and nothing touches" {
  set_time_limit(120s)
  for at, layout in all_layouts() {
    (pieces, obstacles) = (layout.pieces, layout.obstacles)
    expect pieces.filter(piece => piece.kind is :start | :finish) == [start_mat, finish_mat]
    expect pieces.count(piece => piece.kind == :hoop) == 3
    expect pieces.count(piece => piece.kind == :charged) == if at % 3 == 2 { 2 } else { 0 }
    expect ObstacleKind.all.all(kind => obstacles.any(obstacle => obstacle.kind == kind))
    expect obstacles.size <= 4 and obstacles.all(obstacle => 338 < obstacle.x < 2132)

    boxes = pieces.map(bounds)
    for box in boxes {
      expect 0 < box.left and box.right < 2640 and 0 < box.back and box.front < 600
      expect boxes.count(other => other.overlaps(box)) == 1

      // An obstacle is drawn up to 22 cm to either side of its line.
      expect obstacles.all(obstacle => obstacle.x <= box.left - 22 or obstacle.x >= box.right + 22)
    }
  }
}
