import test_tabs { BrowserTab, css, open_tab }
import ../rules/exam { Entry }
import ../rules/players { play_clumsily }
import ../rules/spot { Spot }
import ../steps { attributes, begin, resume, send }

with test_tabs

test "the card says so when nobody has jumped" {
  tab = open_tab("/")
  tab.click("Report card")
  expect tab.count(css(".remark", text: "Has yet to leave the ground.")) == 2
}

// Pip falls at (670, 260), lands at (520, 300), and then runs, which isn't a jump.
fn after_two_jumps() -> BrowserTab {
  tab = begin()
  send(tab, 526, 340)
  send(tab, 448, 340)
  send(tab, 560, 330)
  tab.click("Report card")
  tab
}

test "the plots show each of Pip's jumps, and none for Greta" {
  tab = after_two_jumps()
  expect tab.texts(css(".tally")) == ["2 jumps, 0 stars, 1 fall", "0 jumps, 0 stars, 0 falls"]
  expect tab.texts(css(".grade")) == ["C"]

  // She meant 2.56 m and went 4.08 m, which is 59% too far. The next was 2.53 m for 1.78 m.
  expect tab.count(css(".distances .borrowed")) == 2
  expect attributes(tab, ".distances circle:first-of-type", ["cx", "cy"]) == "81.92 -130.56"
  expect attributes(tab, ".errors .mark:nth-last-child(2)", ["d"]) == "M0 0V-76.7h10.625V0z"
  expect attributes(tab, ".errors .mark:last-child", ["d"]) == "M17 0V-54.6h10.625V0z"

  expect attributes(tab, ".landing:first-of-type .intended", ["cx", "cy"]) == "526 340"
  expect attributes(tab, ".plan .fall", ["d"]).starts_with("M670 260m")
  expect attributes(tab, ".plan .actual", ["cx", "cy"]) == "520 300"
}

test "the table has a row for each jump, in order" {
  tab = after_two_jumps()
  expect tab.texts(css("tbody tr")) == [
    "1 Pip Greta’s legs 2.56 m 4.08 m 1.65 m Fell on the floor",
    "2 Pip Greta’s legs 1.78 m 2.53 m 0.82 m Landed on the mat",
  ]
}

// What the card should say is worked out again here, without the helpers that it uses.
fn centimeters(from: Spot, to: Spot) -> Int {
  ((4 * ((to.x - from.x).pow(2) + (to.y - from.y).pow(2))).isqrt() + 1) / 2
}

fn in_meters(from: Spot, to: Spot) -> Text {
  length = centimeters(from, to)
  "{length / 100}.{(length % 100).zero_pad(2)} m"
}

fn expected_result(entry: Entry) -> Text {
  if entry.has_star { return "Won a star" }
  if entry.surface is some(kind) { "Landed on the {kind.noun}" } else { "Fell on the floor" }
}

fn expected_row(number: Int, entry: Entry) -> Text {
  jump = entry.jump
  who = match (jump.pupil, jump.body) {
    (:pip, :tiny) => "Pip her own legs"
    (:pip, :lanky) => "Pip Greta’s legs"
    (:greta, :tiny) => "Greta Pip’s legs"
    (:greta, :lanky) => "Greta her own legs"
  }

  "{number} {who} {in_meters(jump.takeoff, jump.intended)} {in_meters(jump.takeoff, jump.actual)} "
    + "{in_meters(jump.intended, jump.actual)} {expected_result(entry)}"
}

test "paging through the table gives every jump of a whole game once, in order" {
  set_time_limit(120s)
  game = play_clumsily(6)
  tab = resume(game.history)
  tab.click("Report card")
  var rows = tab.texts(css("tbody tr"))
  for _ in 0..2 {
    tab.click("Next page")
    rows += tab.texts(css("tbody tr"))
  }

  expect tab.is_disabled("Next page")
  entries = game.exam.entries
  expect rows == List.filled_by(entries.size, i => expected_row(i + 1, entries[i]))
  expect rows.size == 74
  expect rows[73] == "74 Pip her own legs 3.57 m 3.18 m 0.42 m Landed on the finish"
}
