import json
import test_tabs { BrowserTab, css, open_tab, role }
import ../boxes { is_within }
import ../rules/history { History }
import ../rules/players { play_clumsily, play_wildly }
import ../steps { begin_course, feet, heading, resume, save, send, swap_bodies }

with test_tabs

test "the ordinary test is the default, and sports day explains its obstacles" {
  tab = open_tab("/")
  expect tab.is_checked("Ordinary test") and heading(tab) == "Round 1 of 3: Borrowed legs"
  expect not tab.has_text(css(".interlude"), "hurdle")
  tab.click("Sports day")
  expect tab.has_text(css(".interlude"), "Clear a hurdle in the middle of a long jump.")
  expect tab.has_text(css(".interlude"), "In the lanky body, take off or land close to a banner")
  expect tab.count(role(:alert)) == 0
}

test "any entry but a course number is refused with a sentence, and starts no game" {
  set_time_limit(120s)
  tab = open_tab("/")
  tab.click("Sports day")
  for entry in ["", "0", "1000", "2.5", "abc", ""] {
    tab.type("Course number", "12")
    expect tab.count(role(:alert)) == 0
    tab.type("Course number", entry)
    tab.click("Swap bodies")
    expect tab.is_focused("Course number")
    tab.press("enter")
    expect tab.texts(role(:alert)) == ["Type a whole number from 1 to 999."]
    expect tab.value("Course number") == entry and tab.is_disabled("Start over")
  }

  // What's left in the field doesn't hold up the ordinary test.
  tab.click("Ordinary test")
  tab.click("Swap bodies")
  expect tab.is_enabled("Start over") and heading(tab) == "Round 1 of 3: Borrowed legs"
}

test "Surprise me fills in a course, which outlasts a reload, and Enter begins it" {
  tab = open_tab("/")
  tab.click("Sports day")
  var numbers = Set<Text>()
  for _ in 0..4 {
    tab.click("Surprise me")
    numbers.add(tab.value("Course number"))
  }

  number = tab.value("Course number")
  expect numbers.size > 1 and tab.is_disabled("Start over")
  tab.reload()
  expect tab.is_checked("Sports day") and tab.value("Course number") == number
  tab.press_in("Course number", "enter")
  expect tab.is_enabled("Start over")
  expect heading(tab) == "Course {number} · Round 1 of 3: Borrowed legs"
  tab.click("Report card")
  expect tab.texts(css(".masthead small")) == ["Physical education · sports day, course {number}"]
}

test "course 999 is the same in two tabs, and starting over can lead back to the ordinary test" {
  set_time_limit(120s)
  tabs = [begin_course("999"), begin_course("999")]
  for tab in tabs {
    for (x, y) in [(430, 340), (330, 300), (520, 260), (700, 300)] { send(tab, x, y) }
    tab.click("Report card")
  }

  seen = tabs.map(tab => (tab.bounding_boxes(css(".piece .top")), tab.texts(css(".report"))))
  expect seen[0] == seen[1] and tabs[0].count(css("tbody tr")) >= 2

  tab = tabs[1]
  tab.click("Close")
  tab.click("Start over")
  tab.click("Tear it up")
  expect tab.is_checked("Sports day") and tab.value("Course number") == "999"
  tab.click("Ordinary test")
  swap_bodies(tab)
  send(tab, 400, 366)
  expect feet(tab) == "481 469" and heading(tab) == "Round 1 of 3: Borrowed legs"
  expect heading(tabs[0]).starts_with("Course 999")
}

test "only the ordinary test's closing card suggests sports day, and Play again keeps the course" {
  set_time_limit(120s)
  is_ordinary = each(true, false)
  played = if is_ordinary { play_clumsily(6) } else { play_wildly(0, number: 42) }
  tab = resume(played.history)
  expect tab.has_text(css(".interlude"), "sports day") == is_ordinary
  tab.click("Play again")
  tab.click("Tear it up")
  expect tab.is_checked(if is_ordinary { "Ordinary test" } else { "Sports day" })
  if not is_ordinary { expect tab.value("Course number") == "42" }
}

// Back can bring up an opening card from the browser's cache, after a later visit has moved on.
test "an opening card that has fallen behind can't change the course of a game" {
  tab = open_tab("/")
  later = play_clumsily(1).history
  save(tab, later)
  tab.click("Sports day")
  expect tab.is_visible("Pip is across!") and tab.stored(:tab, "history") == json.encode(later)
}

test "an opening card that has missed a later choice shows it before beginning" {
  tab = open_tab("/")
  save(tab, History { course: 7 })
  tab.click("Swap bodies")
  expect tab.is_checked("Sports day") and tab.value("Course number") == "7"
}

test "an opening card that has fallen behind catches up, even if its number is refused" {
  tab = open_tab("/?course=abc")
  save(tab, play_clumsily(1).history)
  tab.click("Swap bodies")
  expect tab.is_visible("Pip is across!")
}

fn refuses_blank(tab: BrowserTab) -> Bool {
  tab.type("Course number", "")
  tab.count(role(:alert)) == 1
}

test "once the player has tried to begin, a blank is refused for as long as that card is up" {
  set_time_limit(120s)
  tab = open_tab("/")
  tab.click("Sports day")
  expect not refuses_blank(tab)
  tab.click("Swap bodies")
  tab.click("Surprise me")
  expect refuses_blank(tab)

  // This click only brings the card up to date.
  save(tab, History { course: 7 })
  tab.click("Swap bodies")
  expect tab.value("Course number") == "7" and refuses_blank(tab)

  tab.type("Course number", "7")
  swap_bodies(tab)
  tab.click("Start over")
  tab.click("Tear it up")
  expect not refuses_blank(tab)
}

test "a course can be chosen when nothing can be saved" {
  tab = open_tab("/")
  tab.set_storage_full(true)
  tab.click("Sports day")
  tab.type("Course number", "1")
  tab.click("Swap bodies")
  expect tab.is_enabled("Start over") and heading(tab).starts_with("Course 1 ")
}

test "none of the opening card is cut off, whatever the window" {
  set_time_limit(120s)
  tab = open_tab("/")
  tab.click("Sports day")
  tab.type("Course number", "0")
  for (width, height) in [
    (320, 570), (720, 560), (740, 340), (844, 390), (1024, 768), (1280, 600),
  ] {
    tab.resize(width, height)
    (stage, card) = (tab.bounding_box(css(".stage")), tab.bounding_box(css(".interlude")))
    expect is_within(card, stage)
    expect not tab.overflows_horizontally(css(".stage"))
  }
}
