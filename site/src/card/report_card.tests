import test_tabs { BrowserTab, css, open_tab }
import ../steps { attributes, begin, send }

with test_tabs

test "the card says so when nobody has jumped" {
  tab = open_tab("/")
  tab.click("Report card")
  expect tab.count(css(".remark", text: "Has yet to leave the ground.")) == 2
}

// Pip falls at (670, 260), lands at (520, 300), and then runs, which isn't a jump.
fn after_two_jumps() -> BrowserTab {
  tab = begin()
  send(tab, 526, 340)
  send(tab, 448, 340)
  send(tab, 560, 330)
  tab.click("Report card")
  tab
}

test "the plots show each of Pip's jumps, and none for Greta" {
  tab = after_two_jumps()
  expect tab.texts(css(".tally")) == ["2 jumps, 0 stars, 1 fall", "0 jumps, 0 stars, 0 falls"]
  expect tab.texts(css(".grade")) == ["C"]

  // She meant 2.56 m and went 4.08 m, which is 59% too far. The next was 2.53 m for 1.78 m.
  expect tab.count(css(".distances .borrowed")) == 2
  expect attributes(tab, ".distances circle:first-of-type", ["cx", "cy"]) == "81.92 -130.56"
  expect attributes(tab, ".errors .mark:nth-last-child(2)", ["d"]) == "M0 0V-76.7h10.625V0z"
  expect attributes(tab, ".errors .mark:last-child", ["d"]) == "M17 0V-54.6h10.625V0z"

  expect attributes(tab, ".landing:first-of-type .intended", ["cx", "cy"]) == "526 340"
  expect attributes(tab, ".plan .fall", ["d"]).starts_with("M670 260m")
  expect attributes(tab, ".plan .actual", ["cx", "cy"]) == "520 300"
}

test "the table has a row for each jump, in order" {
  tab = after_two_jumps()
  expect tab.texts(css("tbody tr")) == [
    "1 Pip Greta’s legs 2.56 m 4.08 m 1.65 m Fell on the floor",
    "2 Pip Greta’s legs 1.78 m 2.53 m 0.82 m Landed on the mat",
  ]
}
