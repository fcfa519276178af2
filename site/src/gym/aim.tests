import test_tabs { css }
import ../rules/history { Turn }
import ../steps { attributes, begin, coachs_line, feet, gym, hover, moves_made, send, settle }

with test_tabs

test "the target says whether she'll run or jump, and stops at the reach that she believes in" {
  tab = begin()
  hover(tab, 200, 300)
  expect tab.texts(css(".reticle")) == ["Run"]
  hover(tab, 430, 220)
  expect tab.texts(css(".reticle")) == ["Jump 2.00 m"]
  hover(tab, 900, 340)
  expect tab.texts(css(".reticle")) == ["Flat out: 3.20 m"]
  expect attributes(tab, ".reticle", ["transform"]) == "translate(590 469)"
}

test "the forecast shows only when it's asked for, and comes true" {
  tab = begin()
  hover(tab, 430, 340)
  expect tab.count(css(".forecast")) == 0
  tab.click("Show where she’ll land")
  hover(tab, 526, 340)
  expect tab.texts(css(".forecast")) == ["✕"]
  hover(tab, 430, 340)
  expect tab.texts(css(".forecast")) == ["✓"]
  expect attributes(tab, ".forecast", ["transform"]) == "translate(520 439)"
  send(tab, 430, 340)
  expect attributes(tab, ".past .miss", ["d"]) == "M430 469L520 439"
}

test "the forecast stays on, or off, through a reload" {
  tab = begin()
  for forecasts in [1, 0] {
    tab.click("Show where she’ll land")
    tab.reload()
    hover(tab, 430, 340)
    expect tab.count(css(".forecast")) == forecasts
  }
}

test "the keyboard aims and jumps" {
  tab = begin()
  tab.press("enter")
  settle()
  expect feet(tab) == "270 469"
  for _ in 0..4 { tab.press("left") }
  tab.press("shift+right")
  expect tab.texts(css(".reticle")) == ["Jump 1.62 m"]
  tab.press("shift+left")
  tab.press("enter")
  settle()
  expect feet(tab) == "520 439"
}

// README.md gives this as a player's first jump.
test "Space brings up the target and then jumps, and an arrow with Ctrl isn't for the gym" {
  tab = begin()
  for key in ["space", "ctrl+left"] {
    tab.press(key)
    expect tab.texts(css(".reticle")) == ["Jump 2.00 m"]
  }

  for _ in 0..4 { tab.press("left") }
  expect tab.texts(css(".reticle")) == ["Jump 1.60 m"]
  tab.press("space")
  settle()
  expect coachs_line(tab) == "Pip meant 1.60 m and went 2.55 m. Landed on the mat."
  expect tab.texts(css(".pip .learning")) == ["20% used to them"]
}

test "a finger slides to aim, and she jumps when it lifts, but not if it's interrupted" {
  tab = begin()
  tab.finger_down(gym(), 430.0, 469.0)
  tab.cancel_touch()
  settle()
  expect feet(tab) == "270 469"
  tab.finger_down(gym(), 700.0, 400.0)
  tab.finger_move(gym(), 430.0, 469.0)
  tab.finger_up()
  settle()
  expect feet(tab) == "520 439"
}

test "an arrow key takes the focus back to the gym" {
  tab = begin()
  tab.click("Sound")
  tab.press("right")
  expect tab.is_focused(gym())
}

test "a resting finger that lifts doesn't take the aim from the one that's aiming" {
  tab = begin()
  tab.finger_down(gym(), 700.0, 400.0, finger: 1)
  tab.finger_down(gym(), 430.0, 469.0, finger: 2)
  tab.finger_up(finger: 1)
  expect tab.texts(css(".reticle")) == ["Jump 1.60 m"]
  tab.finger_up(finger: 2)
  settle()
  expect feet(tab) == "520 439"
}

test "the last finger down makes the one move, in whatever order three are lifted" {
  set_time_limit(120s)
  order = each([1, 2, 3], [1, 3, 2], [2, 1, 3], [2, 3, 1], [3, 1, 2], [3, 2, 1])
  tab = begin()
  for finger in 1..=3 {
    tab.finger_down(gym(), F64(730 - finger * 100), 469.0, finger: finger)
  }

  var expected = List<Turn>()
  for finger in order {
    tab.finger_up(finger: finger)
    settle()
    if finger == 3 { expected.push(:pointed(430, 340)) }
    expect moves_made(tab) == expected
  }
}
