import test_tabs { css, wait }
import ./steps { begin, click, feet, gym, hover, send, settle }

with test_tabs

test "the swap puts each mind in the other's body" {
  tab = begin()
  expect tab.count(css(".figure.lanky.pip")) == 1 and tab.count(css(".figure.tiny.greta")) == 1
}

test "pointing short of the mat lands her on it, and the camera follows" {
  tab = begin()
  send(tab, 430, 340)
  expect feet(tab) == "520 439"
  expect tab.attribute(gym(), "viewBox") == "100 0 1400 640"
}

test "pointing at the mat overshoots it, and she goes back" {
  tab = begin()
  click(tab, 526, 340)
  wait(1500ms)
  expect feet(tab) == "670 421"
  settle()
  expect feet(tab) == "270 469"
}

test "a click while she's in the air is ignored" {
  tab = begin()
  click(tab, 430, 340)
  wait(500ms)
  send(tab, 700, 250)
  expect feet(tab) == "520 439"
}

test "a press that's let go outside the gym, or a right click, moves nobody" {
  tab = begin()
  hover(tab, 430, 340)
  tab.right_click(gym())
  tab.pointer_down()
  tab.point_at(gym(), 430.0, -20.0)
  tab.pointer_up()
  wait(1s)
  expect feet(tab) == "270 469"
}
