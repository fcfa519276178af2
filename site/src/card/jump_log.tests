import test_tabs { BrowserTab, css }
import ../boxes { is_within_width }
import ../rules/history { History, Turn }
import ../rules/players { play_clumsily }
import ../steps { begin, resume, send }

with test_tabs

fn count_within_card(tab: BrowserTab, target: Str) -> Int {
  card = tab.bounding_box(css(".report"))
  tab.bounding_boxes(target).count(box => is_within_width(box, card))
}

test "a phone shows all seven facts of a jump" {
  tab = begin()
  send(tab, 270, 180)
  send(tab, 330, -200)
  tab.resize(each(390, 320), 750)
  tab.click("Report card")
  expect tab.texts(css("tbody tr > *"))
    == ["1", "Pip", "Greta’s legs", "3.20 m", "1.42 m", "1.78 m", "Hit the wall"]
  expect count_within_card(tab, css("tbody tr > *")) == 7

  // A card draws each cell's data-label beside it.
  distances =
    ["Intended", "Actual", "Off by"].flat_map(name => tab.texts(css("[data-label='{name}']")))
  expect distances == ["3.20 m", "1.42 m", "1.78 m"]
}

fn expect_nothing_to_the_side(tab: BrowserTab, rows: Int) {
  expect count_within_card(tab, css("tbody tr > *")) == rows * 7
  for box in ["html", ".report", ".data-table"] { expect not tab.overflows_horizontally(css(box)) }
}

test "from 320 px up, every jump of a whole game is in view, once and in order" {
  set_time_limit(120s)
  tab = resume(play_clumsily(6).history)
  tab.click("Report card")
  for rows in [25, 25, 24] {
    tab.resize(1280, 750)
    on_a_wide_screen = tab.texts(css("tbody tr"))
    expect on_a_wide_screen.any(row => row.ends_with("Landed on the vaulting box"))
    for width in [320, 390, 480, 600, 700, 768, 800, 830, 840, 1024] {
      tab.resize(width, 750)
      expect tab.texts(css("tbody tr")) == on_a_wide_screen
      expect_nothing_to_the_side(tab, rows)
    }

    if rows == 25 { tab.click("Next page") }
  }
}

test "a table of many pages still fits the narrowest phone" {
  set_time_limit(120s)
  tab = resume(History { turns: [Turn.called_next] + List.filled(250, Turn.pointed(270, 900)) })
  tab.resize(320, 750)
  tab.click("Report card")
  for _ in 0..6 {
    expect_nothing_to_the_side(tab, 25)
    expect count_within_card(tab, "Previous page") == 1
    expect count_within_card(tab, "Next page") == 1
    tab.click("Next page")
  }
}

test "a wide screen has each jump on one line, under the headings" {
  tab = resume(play_clumsily(1).history)
  tab.resize(each(900, 1280), 750)
  tab.click("Report card")
  expect tab.texts(css("thead th"))
    == ["Jump", "Pupil", "On", "Intended", "Actual", "Off by", "Result"]
  facts = tab.bounding_boxes(css("tbody tr:first-child > *"))
  expect facts.map(box => box.x) == tab.bounding_boxes(css("thead th")).map(box => box.x)
  expect facts.all(box => box.y == facts[0].y)
}
