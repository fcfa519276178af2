import test_tabs { css, open_tab }
import ./boxes { is_within, window_of }
import ./rules/course { Round }
import ./rules/exam { Exam }
import ./rules/ordinary { ordinary_test }
import ./rules/players { play_clumsily }
import ./rules/sports_day { course_for }
import ./steps { begin, begin_course, cross, gym, measure, resume, settle, use_few_frames }

with test_tabs

test "the first course is drawn where the rules have it" {
  tab = open_tab("/")
  expect tab.count(css(".piece")) == 11 and tab.count(css(".star")) == 3
  expect tab.attribute(css("[data-kind=vault]"), "transform") == "translate(1630 421)"
  expect tab.attribute(css("[data-kind=vault] .top"), "width") == "140"
  expect tab.attribute(css("[data-kind=vault] .top"), "height") == "72"
}

test "every piece has the place and size that the rules give it, in the gym and on the plan" {
  set_time_limit(120s)
  round = each(Round.borrowed, Round.returned, Round.charged)
  var from_above = List<List<Int>>(), foreshortened = List<List<Int>>()
  for piece in ordinary_test.layout(round).pieces {
    (width, depth) = (piece.kind.width, piece.kind.depth)
    (left, back) = (piece.center.x - width / 2, piece.center.y - depth / 2)
    from_above.push([left, back, width, depth])
    foreshortened.push([left, 265 + back * 3 / 5, width, depth * 3 / 5])
  }

  tab = resume(play_clumsily(round.number * 2).history)
  settle()
  expect measure(tab, "#gym", ".piece .top") == foreshortened
  tab.click("Report card")
  expect measure(tab, ".pip [data-round='{round.number}']", "rect:not(.floor)") == from_above
}

test "each pupil begins in her own body" {
  tab = open_tab("/")
  expect tab.count(css(".figure.tiny.pip")) == 1 and tab.count(css(".figure.lanky.greta")) == 1
}

test "the whole test can be played through to a perfect report" {
  set_time_limit(5m)
  tab = open_tab("/")
  use_few_frames(tab)
  var twin = Exam()
  for swap in ["Swap bodies", "Swap back", "Swap again"] {
    for button in [swap, "Next runner"] {
      tab.click(button)
      settle()

      // Whoever has the long legs is used to the short ones, and the other way around.
      advice = if button == swap { "Point short of" } else { "Point past" }
      expect tab.has_text(css(".advice"), advice)
      twin.call_next()
      cross(tab, edit twin)
    }
  }

  tab.click("Read the report card")
  expect tab.texts(css(".tally")) == ["31 jumps, 9 stars, 0 falls", "31 jumps, 9 stars, 0 falls"]
  expect tab.texts(css(".grade")) == ["A+", "A+"]
  expect tab.count(css(".pip .distances .borrowed")) == 16
  expect tab.count(css(".greta .errors .mark")) == 31
  expect tab.count(css(".greta [data-round='2'] .landing")) == 11

  tab.click("Close")
  tab.click("Play again")
  tab.click("Tear it up")
  expect tab.is_visible("Swap bodies")
  expect tab.texts(css(".coach header span")) == ["0 stars, 0 falls"]
}

test "the sound stays off once it's turned off" {
  tab = open_tab("/")
  expect tab.attribute("Sound", "aria-pressed") == "true"
  tab.click("Sound")
  tab.reload()
  expect tab.attribute("Sound", "aria-pressed") == "false"
}

test "a phone shows the whole gym either way up, and has room to cross it" {
  set_time_limit(120s)
  tab = begin()
  tab.resize(844, 390)
  settle()
  expect is_within(tab.bounding_box(gym()), window_of(844, 390))

  tab.resize(390, 750)
  settle()
  var twin = Exam()
  twin.call_next()
  cross(tab, edit twin)
  expect tab.is_visible("Pip is across!")
  expect not tab.overflows_horizontally(css("html"))
  tab.click("Report card")
  expect not tab.overflows_horizontally(css(".report"))
}

test "both runners can win every star of a sports day's round on the narrowest phone" {
  set_time_limit(5m)
  tab = begin_course("999")
  tab.resize(320, 640)
  var twin = Exam(course_for(999))
  for next in ["Next runner", "Swap back"] {
    settle()
    twin.call_next()
    cross(tab, edit twin)
    tab.click(next)
  }

  expect tab.texts(css(".coach header"))
    == ["Course 999 · Round 2 of 3: Your own legs 6 stars, 0 falls"]
  expect not tab.overflows_horizontally(css("html"))
}

test "clicking and typing at random breaks nothing on a sports day" {
  set_time_limit(120s)
  begin_course("1").run_random_steps(60)
}

test "clicking and typing at random breaks nothing" {
  set_time_limit(120s)
  begin().run_random_steps(60)
}

test "after Play again, the keyboard is on the button that begins the new game" {
  tab = resume(play_clumsily(6).history)
  tab.press_in("Play again", "enter")
  tab.press_in("Tear it up", "enter")
  settle()
  expect tab.is_focused("Swap bodies")
}

test "Enter alone leads from any story card to the gym, even after starting over" {
  set_time_limit(120s)
  (crossed, starts_over) = (each(1..=5), each(false, true))
  tab = resume(play_clumsily(crossed).history)
  if starts_over {
    tab.press_in("Start over", "enter")
    tab.press_in("Tear it up", "enter")
  }

  tab.press("enter")
  settle()
  expect tab.count(css(".interlude")) == 0 and tab.is_focused(gym())
}
