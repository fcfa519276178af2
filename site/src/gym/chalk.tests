import test_tabs { BrowserTab, css, open_tab }
import ../boxes { is_within }
import ../rules/spot { Spot }
import ../steps { attributes, begin, gym, hover, send, swap_bodies, view_box }

with test_tabs

test "a run has a target and a tick, but no arc, reach or warning" {
  tab = begin()
  tab.click("Show where she’ll land")
  hover(tab, 100, 340)
  expect tab.texts(css(".forecast, .reticle")) == ["✓", "Run"]
  expect attributes(tab, ".reticle", ["transform"]) == "translate(100 469)"
  expect attributes(tab, ".forecast", ["transform"]) == "translate(45 496)"
  expect tab.count(css(".arc, .reach, .warning")) == 0
}

test "a jump has an arc, and one that's flat out has her reach too" {
  tab = begin(address: "/?course=1")
  tab.click("Show where she’ll land")
  hover(tab, 430, 340)
  expect tab.count(css(".arc")) == 1 and tab.count(css(".reach")) == 0
  hover(tab, 900, 340)
  expect tab.texts(css(".forecast, .reticle, .warning"))
    == ["✕", "Flat out: 3.20 m", "39 cm too high"]
  expect attributes(tab, ".reticle", ["transform"]) == "translate(590 469)"
  expect attributes(tab, ".forecast", ["transform"]) == "translate(675 420.4)"
  expect attributes(tab, ".arc", ["d"]) == "M270 469Q430 309 590 469"
  expect attributes(tab, ".reach", ["cx", "cy", "rx", "ry"]) == "270 469 320 192"
}

const wording = ".reticle text, .warning"

// The target's label and the forecast's words are inside the picture, and nothing that's drawn
// after one of them touches it. Nor do they hide the forecast's mark.
fn expect_words_whole(tab: BrowserTab) {
  frame = tab.bounding_box(gym())
  shapes = tab.bounding_boxes(css("#gym :is(path, rect, circle, ellipse, text):not(pattern *)"))
  for box in tab.bounding_boxes(css(wording)) {
    expect is_within(box, frame)
    at = shapes.find(box) else panic("a text is one of the shapes")
    expect shapes[at + 1..].filter(later => later.overlaps(box)) == []
    if tab.count(css(".forecast")) == 1 {
      expect not tab.bounding_box(css(".forecast")).overlaps(box)
    }
  }
}

fn begin_with_forecast(width: Int, height: Int) -> BrowserTab {
  tab = open_tab("/?course=1")
  tab.resize(width, height)
  swap_bodies(tab)
  tab.click("Show where she’ll land")
  tab
}

test "her leg hides no digit of the forecast beside a hurdle" {
  set_time_limit(120s)
  (width, height) = each((1280, 800), (390, 844))
  tab = begin_with_forecast(width, height)
  send(tab, 330, 345)
  hover(tab, 460, 380)
  expect tab.texts(css(wording)).sorted() == ["27 cm too low", "Jump 1.31 m"]
  expect_words_whole(tab)
  send(tab, 460, 380)
  hover(tab, 440, 330)
  expect tab.texts(css(".warning")) == ["30 cm too low"]
  expect_words_whole(tab)
}

// She's just short of a hurdle, or else so far past it that a narrow window leaves it out.
test "wherever the player aims, the words are whole and nothing covers them" {
  set_time_limit(5m)
  (width, height, x, y) = each((1280, 800, 330, 345), (320, 640, 330, 345), (320, 640, 490, 366))
  tab = begin_with_forecast(width, height)
  send(tab, x, y)
  (shown, her) = (view_box(tab, "#gym"), project(Spot { x, y }))
  var warnings = 0
  for across in [
    shown[0] + 3.0,
    her.x - 90.0,
    her.x + 60.0,
    her.x + 130.0,
    shown[0] + shown[2] - 3.0,
  ] {
    for down in [50.0, 300.0, 380.0, 420.0, 450.0, 480.0, 520.0, 590.0] {
      tab.point_at(gym(), across, down)
      expect_words_whole(tab)
      warnings += tab.count(css(".warning"))
    }
  }

  tab.point_at(gym(), her.x, 637.0)
  expect_words_whole(tab)
  expect warnings >= 5
}
