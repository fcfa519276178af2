import json
import test_tabs { BrowserTab, css, open_tab, wait }
import ./rules/players { next_point, play_clumsily }
import ./steps { after_first_crossing, begin, click, feet, gym, hover, resume, save, send, settle }

with test_tabs

test "the swap puts each mind in the other's body" {
  tab = begin()
  expect tab.count(css(".figure.lanky.pip")) == 1 and tab.count(css(".figure.tiny.greta")) == 1
}

test "pointing short of the mat lands her on it, and the camera follows" {
  tab = begin()
  send(tab, 430, 340)
  expect feet(tab) == "520 439"
  expect tab.attribute(gym(), "viewBox") == "100 0 1400 640"
}

test "pointing at the mat overshoots it, and she goes back" {
  tab = begin()
  click(tab, 526, 340)
  wait(1500ms)
  expect feet(tab) == "670 421"
  settle()
  expect feet(tab) == "270 469"
}

test "a click while she's in the air is ignored" {
  tab = begin()
  click(tab, 430, 340)
  wait(500ms)
  send(tab, 700, 250)
  expect feet(tab) == "520 439"
}

test "two fingers and a key at once make one jump, which reaches a report opened in mid-air" {
  tab = begin()
  tab.finger_down(gym(), 700.0, 400.0, finger: 1)
  tab.finger_down(gym(), 430.0, 469.0, finger: 2)
  tab.press("enter")
  tab.finger_up(finger: 2)
  tab.finger_up(finger: 1)
  tab.click("Report card")
  expect tab.is_visible("Nobody has jumped yet.")
  settle()
  expect tab.texts(css("tbody tr")) == ["1 Pip Greta’s legs 1.60 m 2.55 m 1.03 m Landed on the mat"]
}

test "holding Enter down makes one jump" {
  tab = begin()
  hover(tab, 526, 340)
  tab.key_down("enter")
  settle()
  tab.key_repeat("enter")
  tab.key_up("enter")
  settle()
  tab.click("Report card")
  expect tab.texts(css(".pip .tally")) == ["1 jump, 0 stars, 1 fall"]
}

test "a press that's let go outside the gym, or a right click, moves nobody" {
  tab = begin()
  hover(tab, 430, 340)
  tab.right_click(gym())
  tab.pointer_down()
  tab.point_at(gym(), 430.0, -20.0)
  tab.pointer_up()
  wait(1s)
  expect feet(tab) == "270 469"
}

test "a reload in mid-air keeps the jump, once" {
  tab = begin()
  send(tab, 526, 340)
  click(tab, 448, 340)
  wait(300ms)
  tab.reload()
  expect feet(tab) == "520 445"
  tab.click("Report card")
  expect tab.texts(css(".pip .tally")) == ["2 jumps, 0 stars, 1 fall"]
}

fn read_report(tab: BrowserTab) -> List<Text> {
  tab.click("Report card")
  tab.texts(css(".sidelines, .report"))
}

test "a reload in any later crossing keeps every jump, and what they've learned" {
  set_time_limit(120s)
  crossed = each(1..=5)
  var twin = play_clumsily(crossed)
  tab = resume(twin.history)
  tab.click(["Next runner", "Swap back", "Next runner", "Swap again", "Next runner"][crossed - 1])
  settle()
  twin.exam.call_next()
  for _ in 0..2 {
    pointed = next_point(twin.exam)
    send(tab, pointed.x, pointed.y)
    _ = twin.exam.point(pointed)
  }

  before = read_report(tab)
  tab.reload()
  expect read_report(tab) == before
  expect tab.count(css(".landing")) == twin.exam.entries.size
}

// Back can bring up a page from the browser's cache, which has missed a later visit's turns.
test "a page that has missed some turns catches up, and takes no click on its old picture" {
  set_time_limit(120s)
  has_begun = each(true, false)
  tab = if has_begun { begin() } else { open_tab("/") }
  later = play_clumsily(1).history
  save(tab, later)
  if has_begun { click(tab, 430, 340) } else { tab.click("Swap bodies") }
  settle()
  expect tab.is_visible("Pip is across!")
  expect tab.stored(:tab, "history") == json.encode(later)
}

test "starting over asks first, and leaves nothing of a jump that was under way" {
  set_time_limit(120s)
  tab = begin()
  send(tab, 430, 340)
  tab.click("Start over")
  tab.press("escape")
  expect feet(tab) == "520 439"

  click(tab, 900, 340)
  tab.click("Start over")
  tab.click("Tear it up")
  tab.click("Swap bodies")
  settle()
  for _ in 0..2 {
    expect feet(tab) == "270 469"
    expect tab.texts(css(".learning")) == ["0% used to them", "0% used to them"]
    tab.reload()
  }
}

test "the game goes on when nothing can be saved" {
  tab = begin()
  tab.set_storage_full(true)
  send(tab, 430, 340)
  expect feet(tab) == "520 439"
  tab.click("Start over")
  tab.click("Tear it up")
  tab.click("Swap bodies")
  settle()
  expect feet(tab) == "270 469" and tab.count(css(".figure.lanky.pip")) == 1
}

test "jumps that couldn't be saved are saved with the next one that can" {
  tab = begin()
  tab.set_storage_full(true)
  send(tab, 526, 340)
  send(tab, 448, 340)
  tab.set_storage_full(false)
  send(tab, 750, 270)
  tab.reload()
  tab.click("Report card")
  expect tab.texts(css(".pip .tally")) == ["3 jumps, 0 stars, 1 fall"]
}

test "the runner remarks on her body, and then on her jump" {
  tab = begin()
  expect tab.count(css(".bubble", text: "Why is the floor so far away?")) == 1
  click(tab, 526, 340)
  wait(1500ms)
  expect tab.texts(css(".bubble")) == ["Where are the brakes?"]
}

test "a quick player can jump again while she's celebrating" {
  tab = begin()
  click(tab, 430, 340)
  wait(1250ms)
  send(tab, 720, 280)
  tab.click("Report card")
  expect tab.texts(css(".pip .tally")) == ["2 jumps, 0 stars, 0 falls"]
}

test "a double click on the next runner's button doesn't make her jump" {
  set_time_limit(120s)
  tab = after_first_crossing()
  tab.double_click("Next runner")
  settle()
  tab.click("Report card")
  expect tab.texts(css(".greta .tally")) == ["0 jumps, 0 stars, 0 falls"]
}

test "the second runner gets her own stars, advice and place on the report" {
  set_time_limit(120s)
  tab = after_first_crossing()
  expect tab.count(css(".star")) == 0 and tab.count(css(".past")) == 3
  tab.click("Next runner")
  settle()
  expect tab.count(css(".star")) == 3 and tab.count(css(".past")) == 0
  expect tab.texts(css(".advice")) == ["Point past where you want her, and a little to her left."]

  // She goes 256 cm along the gym, and 51 cm to her right.
  send(tab, 670, 340)
  tab.click("Report card")
  expect tab.texts(css(".tally")) == ["10 jumps, 3 stars, 0 falls", "1 jump, 0 stars, 0 falls"]
  expect tab.texts(css(".grade")) == ["B", "B"]
  expect tab.texts(css("tbody tr"))[10..]
    == ["11 Greta Pip’s legs 4.00 m 2.61 m 1.53 m Landed on the mat"]
  expect tab.attribute(css(".greta .errors .mark"), "d") == "M0 0V45.5h10.625V0z"
  expect tab.attribute(css(".greta .landing path"), "d") == "M670 340L526 391"
}
