import test_tabs { css, open_tab }
import ../rules/course { Round }
import ../rules/players { play_wildly }
import ../rules/sports_day { course_for }
import ../steps { begin_course, feet, measure, resume, send, settle }

with test_tabs

test "the gym shows the obstacles of the course that's chosen, and the ordinary test has none" {
  tab = open_tab("/")
  expect tab.count(css(".obstacle")) == 0
  tab.click("Sports day")
  tab.type("Course number", "1")
  expect tab.texts(css(".obstacle text")).join(" ")
    == "hurdle 0.60 m banner 2.40 m hurdle 0.60 m banner 2.40 m"
  tab.click("Ordinary test")
  expect tab.count(css(".obstacle")) == 0
}

// Her feet are 469 units down the picture, and then 439.
test "each obstacle is drawn at its place, and at its height in the runner's lane" {
  set_time_limit(120s)
  tab = begin_course("1")
  expect measure(tab, "#gym", ".tape").map(box => [box[0] + box[2] / 2, box[1], box[3]])
    == [[380, 265, 360], [675, 265, 360], [1750, 265, 360], [2090, 265, 360]]
  for lane in [469, 439] {
    expect measure(tab, "#gym", ".hurdle .gauge .edge").map(box => box[1]) == [lane - 60, lane - 60]
    expect measure(tab, "#gym", ".banner .gauge .edge").map(box => box[1] + box[3])
      == [lane - 240, lane - 240]
    send(tab, 430, 340)
  }
}

test "a banner hangs from the ceiling, with only its shadow below, whatever her lane" {
  set_time_limit(120s)
  tab = begin_course("1")
  var lanes = List<Int>()
  for y in [270, 420] {
    send(tab, 200, y)
    lane = feet(tab).cut(' ').1?.to_float() else panic("her shadow is drawn")
    lanes.push(lane.round().to_int_clamped())
    parts = measure(tab, "#gym", ".banner :is(path, rect, ellipse):not(.tape, .shade)")
    expect parts.map(box => box[1]).min() == 0
    expect parts.map(box => box[1] + box[3]).max() == (lane - 240.0).round().to_int_clamped()

    // Every piece is at least 30 cm from it.
    expect parts.all(box => [675, 2090].any(at => at - 30 < box[0] and box[0] + box[2] < at + 30))
  }

  expect lanes[1] - lanes[0] > 90
}

test "no part of an obstacle covers the top of a piece" {
  set_time_limit(120s)
  tab = open_tab("/")
  tab.click("Sports day")
  for number in 1..=12 {
    tab.type("Course number", "{number}")
    tops = tab.bounding_boxes(css(".piece .top"))
    parts = tab.bounding_boxes(css(".obstacle :is(path, rect, ellipse, text)"))
    obstacles = course_for(number).borrowed.obstacles
    expect parts.size == obstacles.sum(obstacle => if obstacle.kind == :hurdle { 19 } else { 9 })
    expect parts.all(part => not tops.any(top => top.overlaps(part)))
  }
}

test "the floor plans show each round's own pieces and obstacles" {
  set_time_limit(120s)
  tab = resume(play_wildly(0, number: 42).history)
  settle()
  tab.click("Report card")
  for round in Round.all {
    (plan, layout) = (".pip [data-round='{round.number}']", course_for(42).layout(round))
    expect measure(tab, plan, "rect:not(.floor)").map(box => box[0] + box[2] / 2)
      == layout.pieces.map(piece => piece.center.x)
    expect tab.count(css("{plan} .obstacle")) == layout.obstacles.size
    for obstacle in layout.obstacles {
      expect tab.count(css("{plan} .{obstacle.kind.name}[d='M{obstacle.x} 0V600']")) == 1
    }
  }
}
