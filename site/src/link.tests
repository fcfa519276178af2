import test_tabs { BrowserTab, css, open_blank_tab, open_tab, role, wait }
import ./rules/history { History }
import ./rules/players { play_clumsily }
import ./rules/sports_day { course_for }
import ./steps { begin, begin_course, coachs_line, feet, gym, heading, measure, resume, save, send }
import ./steps { saved_game, swap_bodies }

with test_tabs

const refusal = "Type a whole number from 1 to 999."

test "a link fills in its course, and plays just as the typed number does" {
  set_time_limit(120s)
  linked = open_tab("/?course=417")
  expect linked.is_checked("Sports day") and linked.value("Course number") == "417"
  expect heading(linked) == "Course 417 · Round 1 of 3: Borrowed legs"
  expect linked.is_disabled("Start over") and linked.is_focused("Swap bodies")
  expect measure(linked, "#gym", ".piece .top").map(box => box[0] + box[2] / 2)
    == course_for(417).borrowed.pieces.map(piece => piece.center.x)
  swap_bodies(linked)

  tabs = [linked, begin_course("417")]
  for tab in tabs {
    send(tab, 480, 310)
    expect feet(tab) == "589 402.4"
    tab.click("Report card")
    expect tab.texts(css("tbody tr"))
      == ["1 Pip Greta’s legs 2.12 m 3.38 m 1.36 m Landed on the mat"]
  }

  expect tabs[0].stored(:tab, "history") == tabs[1].stored(:tab, "history")
}

test "the first course in a link counts, and the rest of the address is ignored" {
  tab = begin(address: "/?from=class&course=001&course=417#course=5")
  send(tab, 400, 366)
  expect coachs_line(tab)
    == "Pip meant 1.33 m and would have gone 2.11 m. Hit the hurdle, 8 cm too low."
}

test "a link's number is decoded, and then read as a typed one is" {
  tab = open_tab("/?course=" + each("007", "%207%20", "%37", "7&course=abc"))
  expect heading(tab).starts_with("Course 7 ") and tab.count(role(:alert)) == 0
}

test "a bad or empty number in a link is refused at once, starts no game and isn't kept" {
  set_time_limit(120s)
  ending = each("=0", "=1000", "=2.5", "=abc", "=", "", "=&course=7", "=%2B7", "=%zz", "=7%FF")
  tab = open_tab("/?course{ending}")
  expect tab.is_checked("Sports day") and tab.texts(role(:alert)) == [refusal]
  swap_bodies(tab)
  expect tab.is_disabled("Start over") and tab.texts(role(:alert)) == [refusal]
  tab.reload()
  expect tab.is_checked("Ordinary test")
}

test "an address with no course in it changes nothing" {
  address = each("/?from=class", "/?racecourse=7", "/#?course=7")
  tab = open_tab(address)
  expect tab.is_checked("Ordinary test") and not tab.is_visible(refusal)
  expect tab.address() == address and tab.stored(:tab, "history") is none
}

test "the player may change a link's number, and a reload doesn't change it back" {
  tab = open_tab("/?course=417")
  tab.type("Course number", "")
  expect tab.count(role(:alert)) == 0
  tab.type("Course number", "999")
  if each(false, true) { tab.reload() }
  swap_bodies(tab)
  expect heading(tab) == "Course 999 · Round 1 of 3: Borrowed legs"
}

test "the player may take the ordinary test instead" {
  tab = open_tab("/?course=1")
  tab.click("Ordinary test")
  if each(false, true) { tab.reload() }
  swap_bodies(tab)
  send(tab, 400, 366)
  expect feet(tab) == "481 469" and heading(tab) == "Round 1 of 3: Borrowed legs"
}

test "a link's number is still there after a look at the ordinary test" {
  tab = open_tab("/?course=417")
  tab.click("Ordinary test")
  tab.click("Sports day")
  expect tab.value("Course number") == "417"
  expect heading(tab) == "Course 417 · Round 1 of 3: Borrowed legs"
}

test "a link's blank is refused whenever sports day is chosen, until the player types over it" {
  tab = open_tab("/?course=")
  expect tab.texts(role(:alert)) == [refusal]
  tab.click("Ordinary test")
  expect tab.count(role(:alert)) == 0
  tab.click("Sports day")
  expect tab.texts(role(:alert)) == [refusal]
  for typed in ["5", ""] { tab.type("Course number", typed) }
  expect tab.count(role(:alert)) == 0
  tab.click("Swap bodies")
  expect tab.texts(role(:alert)) == [refusal] and tab.is_focused("Course number")
}

test "a game that began from a link outlasts a reload and Back, with no question" {
  tab = open_tab("/?course=417")
  expect tab.address() == "/"
  swap_bodies(tab)
  send(tab, 480, 310)
  if each(false, true) {
    tab.reload()
  } else {
    tab.visit("/?elsewhere")
    tab.back()
  }

  expect feet(tab) == "589 402.4" and not tab.is_visible("Tear it up")
}

test "a link replaces a choice that hasn't been begun, with no question" {
  tab = resume(History { course: 7 })
  tab.visit("/?course=417")
  expect tab.value("Course number") == "417" and not tab.is_visible("Tear it up")
}

test "a link asks before it tears up a game, and no keeps the game" {
  set_time_limit(120s)
  tab = begin_course(each("1", "417"))
  send(tab, 480, 310)
  (saved, before) = (tab.stored(:tab, "history"), feet(tab))
  tab.visit("/?course=417")
  expect tab.is_visible("Start over on course 417?") and tab.is_focused("Cancel")
  tab.press("enter")
  for _ in 0..2 {
    expect not tab.is_visible("Tear it up") and tab.is_focused(gym())
    expect tab.stored(:tab, "history") == saved and feet(tab) == before
    tab.reload()
  }
}

// Back can bring up a page from the browser's cache with its question still open.
test "no shows the game as it is now, if it has moved on while the question was open" {
  tab = resume(History { turns: [:called_next] })
  tab.visit("/?course=417")
  later = play_clumsily(1).history
  save(tab, later)
  tab.click("Cancel")
  expect tab.is_visible("Pip is across!") and saved_game(tab) == later
}

test "yes leads from any game to the link's opening card, even if nothing can be saved" {
  set_time_limit(120s)
  tab = resume(play_clumsily(each(1, 6)).history)
  tab.set_storage_full(each(false, true))
  tab.visit("/?course=417")
  tab.click("Tear it up")
  expect tab.value("Course number") == "417" and tab.is_focused("Swap bodies")
  swap_bodies(tab)
  expect tab.texts(css(".coach header"))
    == ["Course 417 · Round 1 of 3: Borrowed legs 0 stars, 0 falls"]
}

test "a bad link says so before it costs a game" {
  tab = begin_course("1")
  tab.visit("/?course=abc")
  expect tab.is_visible("This link has no course that you can play. Start over anyway?")
  tab.click("Tear it up")
  expect tab.value("Course number") == "abc" and tab.texts(role(:alert)) == [refusal]
}

// What a tab may have saved: nothing, a choice of course, or a game.
const saves: List<History?> = [
  none,
  History { course: 7 },
  History { course: 1, turns: [:called_next] },
]

fn expect_alike(one: BrowserTab, another: BrowserTab) {
  wait(100ms)
  expect one.screen() == another.screen()
  expect one.stored(:tab, "history") == another.stored(:tab, "history")
}

// A page that's loaded ahead of time is hidden, and has a copy of the tab's storage. When it's
// shown, the tab's own takes the copy's place, and may have moved on.
test "a page that was loaded early changes nothing until it's shown, and is then like any other" {
  set_time_limit(5m)
  address = each("/?course=417", "/?course=abc", "/")
  (early, usual) = (open_blank_tab(), open_blank_tab())
  for at_loading in saves {
    for at_showing in saves {
      save(early, at_loading)
      stored = early.stored(:tab, "history")
      early.hide()
      early.visit(address)
      wait(100ms)
      expect early.stored(:tab, "history") == stored and early.address() == address

      save(early, at_showing)
      early.show()
      save(usual, at_showing)
      usual.visit(address)
      expect_alike(early, usual)
      shown = heading(early)
      for tab in [early, usual] { tab.press("enter") }
      expect_alike(early, usual)
      expect heading(early) == shown
    }
  }
}
