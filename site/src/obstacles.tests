// What the player is told about jumps on course 1, whose first round has hurdles at 380 and 1750,
// and banners at 675 and 2090.
import test_tabs { BrowserTab, css }
import ./rules/history { History }
import ./rules/players { play_first_crossing }
import ./steps { attributes, begin_course, coachs_line, feet, hover, resume, send, settle }

with test_tabs

// Opens the page with Pip on Greta's legs, and points at each of these spots in turn.
fn after(points: [(Int, Int)]) -> BrowserTab {
  tab = resume(History { course: 1, turns: [:called_next] })
  for (x, y) in points { send(tab, x, y) }
  tab
}

// Her latest jump ended at this spot of the floor plan, and the coach's line ends with these words.
fn expect_came_down(tab: BrowserTab, pupil: Str, spot: Str, ending: Str) {
  expect coachs_line(tab).ends_with(ending)
  tab.click("Report card")
  landing = ".{pupil} .landing:last-child"
  if ending.starts_with("Hit") {
    expect attributes(tab, "{landing} .fall", ["d"]).starts_with("M{spot}m")
  } else {
    expect attributes(tab, "{landing} .actual", ["cx", "cy"]) == spot
  }
}

fn key(tab: BrowserTab) -> List<Text> { tab.texts(css(".key.diamond")) }

test "hitting the hurdle is one jump and one fall, plotted as far as she would have gone" {
  tab = begin_course("1")
  send(tab, 400, 366)
  expect tab.has_text(css(".bubble"), "hurdle")
  if each(false, true) { tab.reload() }
  line = "Pip meant 1.33 m and would have gone 2.11 m. Hit the hurdle, 8 cm too low."
  expect coachs_line(tab) == line and feet(tab) == "270 469"
  expect tab.texts(css(".coach h2")) == ["Course 1 · Round 1 of 3: Borrowed legs"]
  expect tab.texts(css(".pip .learning")) == ["20% used to them"]

  expect_came_down(tab, "pip", "380 340", "Hit the hurdle, 8 cm too low.")
  expect tab.texts(css(".masthead small")) == ["Physical education · sports day, course 1"]
  expect tab.texts(css(".pip .tally")) == ["1 jump, 0 stars, 1 fall"]
  expect tab.texts(css("tbody tr")) == ["1 Pip Greta’s legs 1.33 m 1.10 m 0.33 m Hit the hurdle"]

  // A centimeter is 0.32 units on the distance plot, and 59% is 76.7 on the error plot.
  expect attributes(tab, ".distances .mark", ["cx", "cy"]) == "42.56 -67.52"
  expect attributes(tab, ".errors .mark", ["d"]) == "M0 0V-76.7h10.625V0z"
  for mark in [
    ".distances .mark", ".distances .stop", ".errors .mark", ".errors .stop", ".landing",
  ] {
    expect tab.name_of(css(mark)) == "Jump 1: {line}"
  }

  expect key(tab) == ["hit the hurdle, shown as far as she would have gone"]
  expect not tab.has_text(css(".pupils"), "banner") and not tab.has_text(css(".pupils"), "wall")
}

test "feet that are exactly 60 cm up clear the hurdle" {
  expect_came_down(after([(420, 366)]), "pip", "512 334", "Landed on the mat.")
  expect_came_down(after([(419, 366)]), "pip", "380 338", "Hit the hurdle, 1 cm too low.")
}

test "she can clear the hurdle and hit the banner" {
  tab = after([(700, 340)])
  expect tab.has_text(css(".bubble"), "banner")
  expect_came_down(tab, "pip", "675 259", "Hit the banner, 39 cm too high.")
  expect tab.texts(css("tbody tr")) == ["1 Pip Greta’s legs 3.20 m 4.13 m 1.17 m Hit the banner"]
  expect key(tab) == ["hit the banner, shown as far as she would have gone"]
}

test "if she would fail both, she hits the first" {
  tab = after([(330, 352)])
  expect feet(tab) == "337 469"
  send(tab, 700, 352)
  expect_came_down(tab, "pip", "380 333", "Hit the hurdle, 21 cm too low.")
}

test "a head that's exactly 2.40 m up passes under the banner" {
  (x, spot, ending) =
    each((787, "827 173", "Landed on the mat."), (789, "675 304", "Hit the banner, 1 cm too high."))
  tab = after([(431, 366)])
  expect feet(tab) == "529 463"
  send(tab, 620, 350)
  expect feet(tab) == "637 466.6"
  send(tab, x, 243)
  expect_came_down(tab, "pip", spot, ending)
}

test "the forecast shows a hit beforehand, and the star stays in its hoop" {
  tab = after([(431, 366)])
  hover(tab, 696, 449)
  expect tab.count(css(".forecast, .warning")) == 0
  tab.click("Show where she’ll land")
  hover(tab, 696, 449)
  expect tab.texts(css(".forecast, .warning")) == ["✕", "32 cm too high"]
  expect attributes(tab, ".forecast", ["transform"]) == "translate(675 506.8)"
  send(tab, 696, 449)
  expect tab.count(css(".star")) == 3
  expect_came_down(tab, "pip", "675 403", "Hit the banner, 32 cm too high.")
}

test "a hurdle stops a backward jump too" {
  tab = after([(431, 366), (400, 320)])
  expect_came_down(tab, "pip", "380 341", "Hit the hurdle, 33 cm too low.")
}

test "a banner stops her even if the wall would have too" {
  tab = after([(431, 366), (700, 30)])
  expect_came_down(tab, "pip", "675 0", "Hit the banner, 25 cm too high.")
  expect key(tab) == ["hit the banner, shown as far as she would have gone"]
}

test "she can clear the hurdle and hit the wall" {
  tab = after([(480, 100)])
  tab.click("Report card")
  expect tab.texts(css("tbody tr")) == ["1 Pip Greta’s legs 3.19 m 4.24 m 1.09 m Hit the wall"]
  expect key(tab) == ["hit the wall, shown as far as she would have gone"]
}

test "she can clear the hurdle backward and hit the wall behind the start" {
  tab = after([(400, 366), (450, 366), (480, 330), (100, 330)])
  expect coachs_line(tab) == "Pip meant 3.66 m and would have gone 4.78 m. Hit the wall."
  expect_came_down(tab, "pip", "0 389", "Hit the wall.")
  expect tab.texts(css("tbody tr"))[2] == "3 Pip Greta’s legs 3.66 m 4.69 m 1.16 m Hit the wall"
  expect tab.count(css(".pip .distances .stop")) == 2
  expect key(tab) == ["hit the hurdle or the wall, shown as far as she would have gone"]
}

test "her key lists all that she has hit" {
  tab = after([(480, 100), (400, 366), (700, 340)])
  tab.click("Report card")
  expect key(tab) == ["hit the hurdle, the banner or the wall, shown as far as she would have gone"]
}

// Pip has crossed, and Greta is at the start in the tiny body.
fn with_greta_next() -> BrowserTab {
  tab = resume(play_first_crossing(1).history)
  tab.click("Next runner")
  settle()
  tab
}

test "the tiny body passes under a banner that would stop the lanky one" {
  tab = with_greta_next()
  send(tab, 690, 250)
  expect attributes(tab, ".figure.tiny .shadow", ["cx", "cy"]) == "549 466.6"
  send(tab, 1000, 220)
  expect_came_down(tab, "greta", "870 306", "Landed on the mat.")
}

test "falling short into the hurdle is plotted as no shorter for it" {
  tab = with_greta_next()
  send(tab, 560, 290)
  expect coachs_line(tab)
    == "Greta meant 2.94 m and would have gone 1.91 m. Hit the hurdle, 14 cm too low."
  tab.click("Report card")

  // That's -35%.
  expect attributes(tab, ".greta .errors .mark", ["d"]) == "M0 0V45.5h10.625V0z"
  expect tab.count(css(".greta .key.diamond")) == 1 and tab.count(css(".pip .key.diamond")) == 0
}
