import test_tabs { BrowserTab, css, open_tab }
import ../boxes { is_within_width, window_of }
import ../rules/history { History }
import ../rules/players { play_wildly }
import ../steps { begin, begin_course, resume, settle }

with test_tabs

fn status(tab: BrowserTab) -> Text { tab.texts(css(".masthead [role=status]"))[0] }

fn copy_from_card(tab: BrowserTab) -> Text? {
  tab.click("Report card")
  expect status(tab) == ""
  tab.click("Copy link")
  expect status(tab) == "Link copied"
  tab.click("Close")
  tab.copied()
}

test "a sports day's card copies a link to its course, and the ordinary test's has no button" {
  set_time_limit(120s)
  expect copy_from_card(begin_course("417")) == "https://page.test/?course=417"

  tab = begin()
  tab.click("Report card")
  expect tab.is_visible("Close") and not tab.is_visible("Copy link")
}

test "a finished game's link has only its course, and opens a new game for a friend" {
  set_time_limit(120s)
  played = play_wildly(0, number: 42)
  expect played.exam.is_over()
  copied = copy_from_card(resume(played.history)) else ""
  expect copied == "https://page.test/?course=42"

  friend = open_tab(copied.replace("https://page.test", ""), browser: "phone")
  expect friend.value("Course number") == "42" and friend.is_disabled("Start over")
}

test "nothing else in the address is passed on" {
  set_time_limit(120s)
  (address, copied) = each(
    ("/?from=class&course=001&course=417", "/?course=1"),
    ("/?from=class#pip", "/?course=5"),
    ("/index.html?course=1#pip", "/index.html?course=1"),
  )
  tab = resume(History { course: 5 })
  tab.visit(address)
  tab.click("Swap bodies")
  expect copy_from_card(tab) == "https://page.test{copied}"
}

test "the link names the course on the card, and not the one that the page was opened at" {
  set_time_limit(120s)
  tab = open_tab("/?course=417")
  expect copy_from_card(tab) == "https://page.test/?course=417"
  tab.type("Course number", "999")
  tab.click("Swap bodies")
  expect tab.has_text(css(".coach h2"), "Course 999 ")
  expect copy_from_card(tab) == "https://page.test/?course=999"
}

type FakeCopier {}

FakeCopier is Copier {
  fn write(self, _text: Str) -> Copier.write { :copied }
}

test "a browser that won't copy shows the whole link, by keyboard and at any width"
    with Copier = FakeCopier {} {
  set_time_limit(120s)
  tab = begin_course("7")
  tab.resize(320, 640)
  tab.press_in("Report card", "enter")
  expect tab.is_focused("Close")
  tab.press("shift+tab")
  tab.press("enter")
  expect status(tab) == "Link copied"

  Copier.write.answer_next(:refused)
  tab.press("enter")
  expect status(tab)
    == "This browser couldn’t copy the link. Copy it from here: https://page.test/?course=7"
  expect tab.is_focused("Copy link")
  for width in [320, 390, 600, 1280] {
    tab.resize(width, 640)
    card = tab.bounding_box(css(".report"))
    parts = tab.bounding_boxes(css(".masthead :is(small, button, .address, h2)"))
    expect parts.size == 5 and is_within_width(card, window_of(width, 640))
    for part in parts {
      expect is_within_width(part, card)
      expect parts.count(other => other.overlaps(part)) == 1
    }

    for box in ["html", ".report", ".address"] { expect not tab.overflows_horizontally(css(box)) }
  }

  tab.press("space")
  expect status(tab) == "Link copied"
}
