import test_tabs { BrowserTab, css }
import ../rules/history { History, Turn }
import ../rules/piece { Kind }
import ../rules/players { play_until_on }
import ../rules/sports_day { course_for }
import ../steps { attributes, begin, feet, gym, hover, measure, resume, send, settle }

with test_tabs

const way_to_the_box: List<(Int, Int)> = [
  (432, 366), (697, 449), (836, 280), (1027, 356), (1316, 215), (1381, 385), (1617, 284),
]

fn label_at(tab: BrowserTab, x: Int, y: Int) -> Text {
  hover(tab, x, y)
  tab.texts(css(".reticle")).join(" ")
}

test "a click on the side of her vaulting box is a run, which outlasts a reload" {
  set_time_limit(120s)
  tab = begin()
  for (x, y) in way_to_the_box { send(tab, x, y) }
  expect feet(tab) == "1631 421"
  expect label_at(tab, 1630, 440) == "Jump 1.80 m" and label_at(tab, 1630, 360) == "Run"
  send(tab, 1630, 360)
  for _ in 0..2 {
    // That's 324 cm across the gym, with her toes on the box's front edge.
    expect feet(tab) == "1632 459.4"
    tab.click("Report card")
    expect tab.texts(css(".pip .tally")) == ["7 jumps, 2 stars, 0 falls"]
    tab.reload()
  }
}

test "the top 8 cm of her bench's side is the very spot, the rest is its edge, and a leg is floor" {
  set_time_limit(120s)
  tab = begin()
  for (x, y) in way_to_the_box[..4] { send(tab, x, y) }
  expect feet(tab) == "1089 481.6"

  // These are 411 and 405 cm across the gym.
  for (y, target) in [(411, "translate(998 511.6)"), (419, "translate(998 508)")] {
    expect label_at(tab, 998, y) == "Run" and attributes(tab, ".reticle", ["transform"]) == target
  }

  expect label_at(tab, 998, 440) == "Jump 1.21 m"
}

test "the start mat's side is a run, and its shadow is floor" {
  tab = begin()
  expect label_at(tab, 190, 478) == "Run" and label_at(tab, 190, 510) == "Jump 1.88 m"
}

test "a saved jump toward the side of her piece plays back as the fall that it was" {
  points = way_to_the_box + [(1630, 360)]
  tab = resume(History {
    turns: [Turn.called_next] + points.map(((x, y)) => Turn.pointed(i16(x), i16(y))),
  })

  settle()
  tab.click("Report card")
  expect tab.texts(css(".pip .tally")) == ["8 jumps, 2 stars, 1 fall"]
  expect tab.texts(css("tbody tr"))[7].starts_with("8 Pip Greta’s legs 1.00 m 1.07 m ")
  expect tab.texts(css("tbody tr"))[7].ends_with(" Fell on the floor")
}

// Her crossing ends on the finish, so she never has a move to make from there.
const kinds_stood_on: List<Kind> = Kind.all.filter(kind => kind != :finish)

test "all that's drawn of her own piece is a run, down to its foot, and what's around is a jump" {
  set_time_limit(120s)
  kind = kinds_stood_on[each(0..kinds_stood_on.size)]
  game = play_until_on(kind)
  tab = resume(game.history)
  settle()

  // The shapes that are painted in are its top and its side, and not its shadow or its legs.
  (center, label) = (project(game.exam.footing.center), css(".reticle"))
  shapes = measure(tab, "#gym", "[transform='translate({center.svg()})'].piece [fill]")
  foot = F64(shapes.map(box => box[1] + box[3]).max() else panic("it's drawn"))
  half_width = F64(shapes.map(box => box[2]).max() else panic("it's drawn")) / 2.0
  half_depth = F64(kind.depth) * 0.3

  // Six tenths of the way out, a round piece's outline has risen by a fifth of its half depth.
  for share in [-0.6, 0.0, 0.6] {
    rise = if kind.is_round and share != 0.0 { half_depth / 5.0 } else { 0.0 }
    (x, outline) = (center.x + half_width * share, foot - rise)
    for y in [center.y, (center.y + half_depth - rise + outline) / 2.0, outline - 2.0] {
      tab.point_at(gym(), x, y)
      expect tab.texts(label) == ["Run"]
    }

    tab.point_at(gym(), x, outline + (if kind == :hoop { 7.0 } else { 3.0 }))
    expect tab.texts(label) != ["Run"] and tab.count(label) == 1
  }

  for x in [center.x - half_width - 3.0, center.x + half_width + 3.0] {
    tab.point_at(gym(), x, center.y + half_depth + 9.0)
    expect tab.texts(label) != ["Run"] and tab.count(label) == 1
  }

  tab.finger_down(gym(), center.x, foot - 2.0)
  tab.finger_up()
  settle()
  tab.click("Report card")
  expect tab.count(css(".landing")) == game.exam.entries.size
}

test "the keys can point at the side of her piece too" {
  tab = begin()
  hover(tab, 270, 440)
  for label in ["Run", "Run", "Run", "Run", "Jump 1.50 m"] {
    tab.press("down")
    expect tab.texts(css(".reticle")) == [label]
  }

  tab.press("up")
  tab.press("enter")
  settle()
  expect tab.stored(:tab, "history")?.contains(`"called_next",{"pointed":[270,460]}]`) == true
}

test "another piece's side is floor" {
  tab = begin()
  expect label_at(tab, 450, 440) == "Jump 2.06 m"
}

// On this course a hoop's rim is drawn over the foot of the box, and its toehold reaches higher.
test "where another piece's top shows it's a jump, and where her own side shows it's a run" {
  layout = course_for(105).returned
  at = layout.pieces.find_where(
    piece => piece.kind == :hoop and layout.pieces.any(box => {
      box.kind == :vault and box.center.way_to(piece.center) == Spot { x: 42, y: 205 }
    })
  ) else panic("it has such a hoop")
  (box, hoop) = (layout.pieces[at - 1], layout.pieces[at])
  (on_rim, on_side) = (hoop.center.plus(Spot { y: -59 }), hoop.center.plus(Spot { y: -62 }))
  expect spot_meant(project(on_rim), layout, box) == on_rim
  expect hoop.holds(on_side)
  expect spot_meant(project(on_side), layout, box) == box.center.plus(Spot { x: 42, y: 60 })
}
