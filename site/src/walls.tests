// What the player is told about a jump that a wall stops.
import test_tabs { BrowserTab, css }
import ./rules/players { play_clumsily }
import ./steps { attributes, begin, coachs_line, resume, send, settle }

with test_tabs

// A centimeter is 0.32 units on the distance plot, and a percent is 1.3 on the error plot.
fn expect_plotted(tab: BrowserTab, pupil: Str, point: Str, bar_top: Str) {
  expect attributes(tab, ".{pupil} .distances .mark", ["cx", "cy"]) == point
  expect attributes(tab, ".{pupil} .errors .mark", ["d"]) == "M0 0V{bar_top}h10.625V0z"
}

test "flying far too hard into the back wall is plotted as too far" {
  tab = begin()
  send(tab, 270, 180)
  send(tab, 330, -200)
  if each(false, true) { tab.reload() }
  line = "Pip meant 3.20 m and would have gone 5.08 m. Hit the wall."
  expect coachs_line(tab) == line
  expect tab.has_text(css(".bubble"), "wall")
  expect tab.texts(css(".pip .learning")) == ["20% used to them"]

  tab.click("Report card")
  expect tab.texts(css(".pip .tally")) == ["1 jump, 0 stars, 1 fall"]
  expect tab.texts(css("tbody tr")) == ["1 Pip Greta’s legs 3.20 m 1.42 m 1.78 m Hit the wall"]
  expect_plotted(tab, "pip", "102.4 -162.56", "-76.7")
  expect attributes(tab, ".plan .fall", ["d"]).starts_with("M277 0m")
  for mark in [
    ".distances .mark", ".distances .stop", ".errors .mark", ".errors .stop", ".landing",
  ] {
    expect tab.name_of(css(mark)) == "Jump 1: {line}"
  }
}

test "the gym's near side is a wall too" {
  tab = begin()
  send(tab, 270, 590)
  tab.click("Report card")
  expect tab.texts(css("tbody tr")) == ["1 Pip Greta’s legs 2.50 m 2.71 m 0.79 m Hit the wall"]
  expect_plotted(tab, "pip", "80 -127.36", "-76.7")
}

test "coming down exactly on the boundary is an ordinary fall" {
  tab = begin()
  send(tab, 270, 122)
  expect coachs_line(tab) == "Pip meant 2.18 m and went 3.47 m. Fell on the floor."
  tab.click("Report card")
  expect tab.texts(css("tbody tr")) == ["1 Pip Greta’s legs 2.18 m 3.47 m 1.40 m Fell on the floor"]
  expect attributes(tab, ".plan .fall", ["d"]).starts_with("M202 0m")
  expect not tab.has_text(css(".pupils"), "wall") and tab.count(css(".stop")) == 0
}

test "pointing a centimeter farther brings her down on the same spot, but off the wall" {
  tab = begin()
  send(tab, 270, 121)
  expect coachs_line(tab) == "Pip meant 2.19 m and would have gone 3.49 m. Hit the wall."
  tab.click("Report card")
  expect tab.texts(css("tbody tr")) == ["1 Pip Greta’s legs 2.19 m 3.47 m 1.39 m Hit the wall"]
  expect attributes(tab, ".plan .fall", ["d"]).starts_with("M202 0m")
  expect tab.has_text(css(".pupils"), "wall") and tab.count(css(".stop")) == 2
}

test "a jump that would have fallen short anyway is plotted as no shorter for the wall" {
  tab = resume(play_clumsily(1).history)
  tab.click("Next runner")
  settle()
  send(tab, 270, 140)
  send(tab, 295, -200)
  expect coachs_line(tab) == "Greta meant 4.12 m and would have gone 2.68 m. Hit the wall."
  tab.click("Report card")
  expect tab.texts(css("tbody tr:last-child"))
    == ["12 Greta Pip’s legs 4.12 m 2.18 m 2.07 m Hit the wall"]
  expect_plotted(tab, "greta", "131.84 -85.76", "45.5")
}

// In these two crossings Pip hits a wall, and Greta only falls.
test "a key explains the wall's marks only to a pupil who has one" {
  tab = resume(play_clumsily(2).history)
  tab.click("Report card")
  expect tab.texts(css(".pip .key.diamond"))
    == ["hit the wall, shown as far as she would have gone"]
  expect tab.count(css(".greta .key.own")) == 1 and not tab.has_text(css(".pupils .greta"), "wall")
}
