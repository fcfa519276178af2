import test_tabs { BrowserTab, css, open_tab }
import ../boxes { is_within }
import ../rules/course { Round }
import ../rules/exam { Entry }
import ../rules/flights { Flight, flights_in }
import ../rules/history { History, Turn }
import ../rules/pair { Pupil }
import ../rules/players { play_clumsily, play_wildly }
import ../rules/spot { Spot }
import ../steps { attributes, begin, resume, send }

with test_tabs

test "the card says so when nobody has jumped" {
  tab = open_tab("/")
  tab.click("Report card")
  expect tab.count(css(".remark", text: "Has yet to leave the ground.")) == 2
}

// Pip falls at (670, 260), lands at (520, 300), and then runs, which isn't a jump.
fn after_two_jumps() -> BrowserTab {
  tab = begin()
  send(tab, 526, 340)
  send(tab, 448, 340)
  send(tab, 560, 330)
  tab.click("Report card")
  tab
}

test "the plots show each of Pip's jumps, and none for Greta" {
  tab = after_two_jumps()
  expect tab.texts(css(".tally")) == ["2 jumps, 0 stars, 1 fall", "0 jumps, 0 stars, 0 falls"]
  expect tab.texts(css(".grade")) == ["C"]

  // She meant 2.56 m and went 4.08 m, which is 59% too far. The next was 2.53 m for 1.78 m.
  expect tab.count(css(".distances .borrowed")) == 2
  expect attributes(tab, ".distances circle:first-of-type", ["cx", "cy"]) == "81.92 -130.56"
  expect attributes(tab, ".errors .mark:nth-last-child(2)", ["d"]) == "M0 0V-76.7h10.625V0z"
  expect attributes(tab, ".errors .mark:last-child", ["d"]) == "M17 0V-54.6h10.625V0z"

  expect attributes(tab, ".landing:first-of-type .intended", ["cx", "cy"]) == "526 340"
  expect attributes(tab, ".plan .fall", ["d"]).starts_with("M670 260m")
  expect attributes(tab, ".plan .actual", ["cx", "cy"]) == "520 300"
}

// Greta edges up to (337, 347), means to go 3 cm, and goes 1 cm, which is 67% short.
test "the error plot and its grid shrink to fit a jump that's over 60% out" {
  var history = play_clumsily(1).history
  history.turns.extend([:called_next, :pointed(338, 340), :pointed(338, 346), :pointed(338, 347)])
  history.turns.extend([:pointed(338, 347), :pointed(339, 349)])
  tab = resume(history)
  tab.click("Report card")
  expect attributes(tab, ".greta .errors .mark", ["d"]) == "M0 0V78h10.625V0z"
  expect attributes(tab, ".greta .errors .grid:first-child", ["d"]).starts_with("M0 58.2")
}

test "the table has a row for each jump, in order" {
  tab = after_two_jumps()
  expect tab.texts(css("tbody tr")) == [
    "1 Pip Greta’s legs 2.56 m 4.08 m 1.65 m Fell on the floor",
    "2 Pip Greta’s legs 1.78 m 2.53 m 0.82 m Landed on the mat",
  ]
}

// What the card should say is worked out again here, without the helpers that it uses.
fn centimeters(from: Spot, to: Spot) -> Int {
  ((4 * ((to.x - from.x).pow(2) + (to.y - from.y).pow(2))).isqrt() + 1) / 2
}

fn in_meters(from: Spot, to: Spot) -> Text {
  length = centimeters(from, to)
  "{length / 100}.{(length % 100).zero_pad(2)} m"
}

fn expected_result(flight: Flight) -> Text {
  entry = flight.entry
  if flight.stopped_by() is some(thing) { return "Hit the {thing}" }
  if entry.has_star { return "Won a star" }
  if entry.surface is some(kind) { "Landed on the {kind.noun}" } else { "Fell on the floor" }
}

fn expected_row(number: Int, flight: Flight) -> Text {
  jump = flight.entry.jump
  who = match (jump.pupil, jump.body) {
    (:pip, :tiny) => "Pip her own legs"
    (:pip, :lanky) => "Pip Greta’s legs"
    (:greta, :tiny) => "Greta Pip’s legs"
    (:greta, :lanky) => "Greta her own legs"
  }

  "{number} {who} {in_meters(jump.takeoff, jump.intended)} {in_meters(jump.takeoff, jump.actual)} "
    + "{in_meters(jump.intended, jump.actual)} {expected_result(flight)}"
}

test "paging through the table gives every jump of a whole game once, in order" {
  set_time_limit(120s)
  game = play_clumsily(6)
  tab = resume(game.history)
  tab.click("Report card")
  var rows = tab.texts(css("tbody tr"))
  for _ in 0..2 {
    tab.click("Next page")
    rows += tab.texts(css("tbody tr"))
  }

  expect tab.is_disabled("Next page")
  flights = flights_in(game.exam)
  expect rows == List.filled_by(flights.size, i => expected_row(i + 1, flights[i]))
  expect rows.size == 74
  expect rows[73] == "74 Pip her own legs 3.57 m 3.18 m 0.42 m Landed on the finish"
}

test "each pupil is graded on her own jumps, whichever body she made them in" {
  tab = resume(play_clumsily(6).history)
  tab.click("Report card")
  expect tab.texts(css(".pupils header"))
    == ["Pip 38 jumps, 9 stars, 4 falls A", "Greta 36 jumps, 9 stars, 6 falls B"]
  expect tab.texts(css(".remark"))
    == ["Has grown a great deal this term.", "Keen. Please tell her there is no ball."]
}

test "every jump of a whole game is on each of its pupil's plots, once and in its place" {
  set_time_limit(120s)
  game = each(play_clumsily(6), play_wildly(0), play_wildly(0, number: 42))
  tab = resume(game.history)
  tab.click("Report card")
  pupil = each(Pupil.pip, Pupil.greta)
  hers = flights_in(game.exam).filter(flight => flight.entry.jump.pupil == pupil)
  expect_distances(tab, ".{pupil.name} .distances", hers)
  expect_errors(tab, ".{pupil.name} .errors", hers)
  for round in Round.all {
    in_round = hers.map(flight => flight.entry).filter(entry => entry.round == round)
    expect_landings(tab, ".{pupil.name} [data-round='{round.number}']", in_round)
  }
}

test "a mark names its jump by the number that it has in the table" {
  tab = resume(play_clumsily(6).history)
  tab.click("Report card")
  for mark in [".distances .mark", ".errors .mark", "[data-round='3'] .landing"] {
    expect tab.name_of(css(".pip {mark}:last-child"))
      == "Jump 74: Pip meant 3.57 m and went 3.18 m. Landed on the finish."
  }
}

fn is_near(drawn: Str, expected: F64, within: F64) -> Bool {
  drawn.to_float() is some(number) and (number - expected).abs() <= within
}

fn expect_color(tab: BrowserTab, mark: Str, entry: Entry) {
  is_borrowed = (entry.jump.pupil, entry.jump.body) is (:pip, :lanky) | (:greta, :tiny)
  expect attributes(tab, mark, ["class"]).contains("borrowed") == is_borrowed
}

// A mark has a diamond in its own color, centered on (x, y), exactly when something stopped her.
fn expect_stop_diamond(tab: BrowserTab, mark: Str, flight: Flight, x: F64, y: Str) {
  diamond = "{mark} + .stop"
  expect tab.count(css(diamond)) == if flight.is_stopped() { 1 } else { 0 }
  if not flight.is_stopped() { return }
  path = attributes(tab, diamond, ["d"])
  (left, top) = path[1..].cut('m').0.cut(' ')
  expect is_near(left, x, 0.001) and top == y
  expect_color(tab, diamond, flight.entry)
}

// A centimeter is 0.32 units on both axes.
fn expect_distances(tab: BrowserTab, plot: Str, flights: [Flight]) {
  expect tab.count(css("{plot} .mark")) == flights.size
  for i, flight in flights {
    (mark, jump) = ("{plot} circle:nth-of-type({i + 1})", flight.entry.jump)
    (x, y) = (attributes(tab, mark, ["cx"]), attributes(tab, mark, ["cy"]))
    expect is_near(x, F64(centimeters(jump.takeoff, jump.intended)) * 0.32, 0.001)
    expect is_near(y, F64(centimeters(jump.takeoff, flight.end)) * -0.32, 0.001)
    expect_color(tab, mark, flight.entry)
    expect_stop_diamond(tab, mark, flight, x.to_float() else 0.0, y)
  }
}

// No jump here is over 60% out, so a percent is 1.3 units. The bars share a width of 170.
fn expect_errors(tab: BrowserTab, plot: Str, flights: [Flight]) {
  expect tab.count(css("{plot} .mark")) == flights.size
  for i, flight in flights {
    (mark, entry) = ("{plot} :nth-child({i + 1} of .mark)", flight.entry)
    meant = F64(centimeters(entry.jump.takeoff, entry.jump.intended))
    went = F64(centimeters(entry.jump.takeoff, flight.end))
    path = attributes(tab, mark, ["d"])
    (left, top) = path[1..].cut('h').0.cut_text(" 0V")
    expect is_near(left, F64(i) * 170.0 / F64(flights.size), 0.001)
    expect is_near(top else "", ((went - meant) * 100.0 / meant).round() * -1.3, 0.001)
    expect_color(tab, mark, entry)
    expect_stop_diamond(
      tab,
      mark,
      flight,
      (F64(i) + 0.3125) * 170.0 / F64(flights.size),
      top else "",
    )
  }
}

fn expect_landings(tab: BrowserTab, plan: Str, entries: [Entry]) {
  expect tab.count(css("{plan} .landing")) == entries.size
  for i, entry in entries {
    landing = "{plan} .landing:nth-of-type({i + 1})"
    (intended, actual) = (entry.jump.intended, entry.jump.actual)
    expect attributes(tab, "{landing} .intended", ["cx", "cy"]) == "{intended.x} {intended.y}"
    if entry.surface is none {
      expect attributes(tab, "{landing} .fall", ["d"]).starts_with("M{actual.x} {actual.y}m")
    } else {
      expect attributes(tab, "{landing} .actual", ["cx", "cy"]) == "{actual.x} {actual.y}"
    }
  }
}

test "a jump that's aimed at the back wall has its ring on its own floor plan" {
  tab = begin()
  send(tab, 270, 220)
  send(tab, 230, -400)
  tab.click("Report card")
  expect attributes(tab, ".plan .intended", ["cy"]) == "-167"
  expect is_within(tab.bounding_box(css(".plan .intended")), tab.bounding_box(css(".plan")))
}

test "a fall against the back wall has all of its cross on the floor plan" {
  tab = begin()
  send(tab, 270, 128)
  tab.click("Report card")
  expect is_within(tab.bounding_box(css(".plan .fall")), tab.bounding_box(css(".plan")))
}

test "the diamonds stay inside their plots, from the first jump to the hundredth" {
  tab = resume(History { turns: [Turn.called_next] + List.filled(100, Turn.pointed(270, 900)) })
  tab.click("Report card")
  for plot in [".distances", ".errors"] {
    outline = tab.bounding_box(css(plot))
    expect tab.bounding_boxes(css("{plot} .stop")).count(diamond => is_within(diamond, outline))
      == 100
  }
}

// Each of her jumps has a mark inside each of the two charts, and inside its round's floor plan.
fn expect_marks_within_plots(tab: BrowserTab, pupil: Pupil, entries: [Entry]) {
  hers = entries.filter(entry => entry.jump.pupil == pupil)
  var plots: List<(Text, Int)> = [(".distances", hers.size), (".errors", hers.size)]
  for round in Round.all {
    plots.push(("[data-round='{round.number}']", hers.count(entry => entry.round == round)))
  }

  for (plot, jumps) in plots {
    if jumps == 0 { continue }
    outline = tab.bounding_box(css(".{pupil.name} {plot}"))
    marks = tab.bounding_boxes(css(".{pupil.name} {plot} :is(.mark, .landing)"))
    expect marks.count(mark => is_within(mark, outline)) == jumps
  }
}

// Opening a page takes seconds, so this draws a few long games and not many short ones.
test "wherever the player points, every mark is inside its own plot" {
  set_time_limit(120s)
  game = play_wildly(each(0..3))
  tab = resume(game.history)
  tab.click("Report card")
  for pupil in Pupil.all { expect_marks_within_plots(tab, pupil, game.exam.entries) }
}
