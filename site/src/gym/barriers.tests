import test_tabs { css, open_tab }
import ../rules/course { Round }
import ../rules/players { play_wildly }
import ../rules/sports_day { course_for }
import ../steps { begin_course, measure, resume, send, settle }

with test_tabs

test "the gym shows the obstacles of the course that's chosen, and the ordinary test has none" {
  tab = open_tab("/")
  expect tab.count(css(".obstacle")) == 0
  tab.click("Sports day")
  tab.type("Course number", "1")
  expect tab.texts(css(".obstacle text")).join(" ")
    == "hurdle 0.60 m banner 2.40 m hurdle 0.60 m banner 2.40 m"
  tab.click("Ordinary test")
  expect tab.count(css(".obstacle")) == 0
}

// Her feet are 469 units down the picture, and then 439.
test "each obstacle is drawn at its place, and at its height in the runner's lane" {
  set_time_limit(120s)
  tab = begin_course("1")
  expect measure(tab, "#gym", ".tape").map(box => [box[0] + box[2] / 2, box[1], box[3]])
    == [[380, 265, 360], [675, 265, 360], [1750, 265, 360], [2090, 265, 360]]
  for feet in [469, 439] {
    expect measure(tab, "#gym", ".hurdle .gauge .edge").map(box => box[1]) == [feet - 60, feet - 60]
    expect measure(tab, "#gym", ".banner .gauge .edge").map(box => box[1] + box[3])
      == [feet - 240, feet - 240]
    send(tab, 430, 340)
  }
}

test "no part of an obstacle covers the top of a piece" {
  set_time_limit(120s)
  tab = open_tab("/")
  tab.click("Sports day")
  for number in 1..=12 {
    tab.type("Course number", "{number}")
    tops = tab.bounding_boxes(css(".piece .top"))
    parts = tab.bounding_boxes(css(".obstacle :is(path, rect, ellipse, text)"))
    expect parts.size > 30 and parts.all(part => not tops.any(top => top.overlaps(part)))
  }
}

test "the floor plans show each round's own pieces and obstacles" {
  set_time_limit(120s)
  tab = resume(play_wildly(0, number: 42).history)
  settle()
  tab.click("Report card")
  for round in Round.all {
    (plan, layout) = (".pip [data-round='{round.number}']", course_for(42).layout(round))
    expect measure(tab, plan, "rect:not(.floor)").map(box => box[0] + box[2] / 2)
      == layout.pieces.map(piece => piece.center.x)
    expect tab.count(css("{plan} .obstacle")) == layout.obstacles.size
    for obstacle in layout.obstacles {
      expect tab.count(css("{plan} .{obstacle.kind.name}[d='M{obstacle.x} 0V600']")) == 1
    }
  }
}
