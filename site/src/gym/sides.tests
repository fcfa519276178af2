import test_tabs { BrowserTab, css }
import ../rules/history { History, Turn }
import ../steps { begin, feet, hover, resume, send, settle }

with test_tabs

const way_to_the_box: List<(Int, Int)> = [
  (432, 366), (697, 449), (836, 280), (1027, 356), (1316, 215), (1381, 385), (1617, 284),
]

fn label_at(tab: BrowserTab, x: Int, y: Int) -> Text {
  hover(tab, x, y)
  tab.texts(css(".reticle")).join(" ")
}

test "a click on the side of her vaulting box is a run, which outlasts a reload" {
  set_time_limit(120s)
  tab = begin()
  for (x, y) in way_to_the_box { send(tab, x, y) }
  expect feet(tab) == "1631 421"
  expect label_at(tab, 1630, 440) == "Jump 1.80 m" and label_at(tab, 1630, 360) == "Run"
  send(tab, 1630, 360)
  for _ in 0..2 {
    // That's 324 cm across the gym, with her toes on the box's front edge.
    expect feet(tab) == "1632 459.4"
    tab.click("Report card")
    expect tab.texts(css(".pip .tally")) == ["7 jumps, 2 stars, 0 falls"]
    tab.reload()
  }
}

test "the start mat's side is a run, and its shadow is floor" {
  tab = begin()
  expect label_at(tab, 190, 478) == "Run" and label_at(tab, 190, 510) == "Jump 1.88 m"
}

test "a saved jump toward the side of her piece plays back as the fall that it was" {
  points = way_to_the_box + [(1630, 360)]
  tab = resume(History {
    turns: [Turn.called_next] + points.map(((x, y)) => Turn.pointed(i16(x), i16(y))),
  })

  settle()
  tab.click("Report card")
  expect tab.texts(css(".pip .tally")) == ["8 jumps, 2 stars, 1 fall"]
  expect tab.texts(css("tbody tr"))[7].starts_with("8 Pip Greta’s legs 1.00 m 1.07 m ")
  expect tab.texts(css("tbody tr"))[7].ends_with(" Fell on the floor")
}
