import test_tabs { css }
import ../steps { attributes, begin, feet, gym, hover, send, settle }

with test_tabs

test "the target says whether she'll run or jump, and stops at the reach that she believes in" {
  tab = begin()
  hover(tab, 200, 300)
  expect tab.texts(css(".reticle")) == ["Run"]
  hover(tab, 430, 220)
  expect tab.texts(css(".reticle")) == ["Jump 2.00 m"]
  hover(tab, 900, 340)
  expect tab.texts(css(".reticle")) == ["Flat out: 3.20 m"]
  expect attributes(tab, ".reticle", ["transform"]) == "translate(590 469)"
}

test "the forecast shows only when it's asked for, and comes true" {
  tab = begin()
  hover(tab, 430, 340)
  expect tab.count(css(".forecast")) == 0
  tab.click("Show where she’ll land")
  hover(tab, 526, 340)
  expect tab.texts(css(".forecast")) == ["✕"]
  hover(tab, 430, 340)
  expect tab.texts(css(".forecast")) == ["✓"]
  expect attributes(tab, ".forecast", ["transform"]) == "translate(520 439)"
  send(tab, 430, 340)
  expect attributes(tab, ".past .miss", ["d"]) == "M430 469L520 439"
}

test "the keyboard aims and jumps" {
  tab = begin()
  tab.press("enter")
  settle()
  expect feet(tab) == "270 469"
  for _ in 0..4 { tab.press("left") }
  tab.press("shift+right")
  expect tab.texts(css(".reticle")) == ["Jump 1.62 m"]
  tab.press("shift+left")
  tab.press("enter")
  settle()
  expect feet(tab) == "520 439"
}

test "a finger slides to aim, and she jumps when it lifts, but not if it's interrupted" {
  tab = begin()
  tab.finger_down(gym(), 430.0, 469.0)
  tab.cancel_touch()
  settle()
  expect feet(tab) == "270 469"
  tab.finger_down(gym(), 700.0, 400.0)
  tab.finger_move(gym(), 430.0, 469.0)
  tab.finger_up()
  settle()
  expect feet(tab) == "520 439"
}

test "an arrow key takes the focus back to the gym" {
  tab = begin()
  tab.click("Sound")
  tab.press("right")
  expect tab.is_focused(gym())
}

test "a double click that closes a dialog doesn't make her jump" {
  (opener, closer) = each(("Report card", "Close"), ("Start over", "Cancel"))
  tab = begin()
  tab.click(opener)
  settle()
  tab.double_click(closer)
  settle()
  tab.click("Report card")
  expect tab.texts(css(".pip .tally")) == ["0 jumps, 0 stars, 0 falls"]
}
