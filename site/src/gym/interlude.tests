import test_tabs { BrowserTab, css }
import ../boxes { is_within, window_of }
import ../rules/players { play_clumsily }
import ../steps { gym, load, open_phone, save, send, settle, use_few_frames }

with test_tabs

test "a short phone opens with the title and the gym in view, and keeps the gym as the game begins" {
  set_time_limit(120s)
  (width, height) = each((360, 640), (390, 664))
  (address, uses_enter) = (each("/", "/?course=417"), each(true, false))
  tab = open_phone(width, height, address: address)
  use_few_frames(tab)
  settle()
  for part in [css("h1"), gym()] {
    expect is_within(tab.bounding_box(part), window_of(width, height))
  }

  if uses_enter {
    tab.press("enter")
  } else {
    tab.scroll_by(css("#story"), 0.0, 600.0)
    tab.tap("Swap bodies")
  }

  settle()
  expect tab.count(css(".figure.lanky.pip")) == 1
  expect is_within(tab.bounding_box(gym()), window_of(width, height))
}

// Every way that the opening card comes up.
type Arrival =
  | plainly
  | by_link
  | by_bad_link
  | reloading
  | starting_over
  | playing_again
  | by_link_over_game

fn arrive(tab: BrowserTab, arrival: Arrival) {
  save(tab, none)
  match arrival {
    :plainly => tab.visit("/")
    :by_link => tab.visit("/?course=417")
    :by_bad_link => tab.visit("/?course=abc")
    :reloading => {
      tab.visit("/")
      tab.scroll_by(css("h1"), 0.0, 600.0)
      settle()
      tab.reload()
    }
    :starting_over => {
      load(tab, play_clumsily(1).history)
      tab.tap("Start over")
    }
    :playing_again => {
      load(tab, play_clumsily(6).history)
      tab.tap("Play again")
    }
    :by_link_over_game => load(tab, play_clumsily(1).history, address: "/?course=417")
  }

  if tab.is_visible("Tear it up") { tab.press_in("Tear it up", "enter") }
  use_few_frames(tab)
  settle()
}

test "however the opening card comes up on an upright phone, the page is at its top" {
  set_time_limit(5m)
  (width, height) = each((320, 480), (360, 640), (412, 730))
  tab = open_phone(width, height)
  for arrival in Arrival.all {
    arrive(tab, arrival)
    expect (arrival, tab.bounding_box(css("html")).y) == (arrival, 0.0)
    expect is_within(tab.bounding_box(gym()), window_of(width, height))
    expect tab.is_focused("Swap bodies")
  }
}

fn expect_scrolled_to(tab: BrowserTab, button: Str, width: Int, height: Int) {
  expect is_within(tab.bounding_box(button), window_of(width, height))
  expect tab.bounding_box(css("html")).y < 0.0
}

test "a sideways phone scrolls to the opening card's button" {
  tab = open_phone(568, 320)
  use_few_frames(tab)
  settle()
  expect_scrolled_to(tab, "Swap bodies", 568, 320)
}

test "a later story card scrolls to its button as it comes up, even on an upright phone" {
  set_time_limit(120s)
  var game = play_clumsily(1).history
  some(:pointed(x, y)) = game.turns.pop() else panic("a crossing ends with a jump")
  tab = open_phone(320, 480)
  load(tab, game)
  settle()
  send(tab, x, y)
  expect_scrolled_to(tab, "Next runner", 320, 480)
}

test "however far the page has been scrolled, each crossing begins with the whole gym in view" {
  set_time_limit(5m)
  tab = open_phone(320, 480)
  for (crossings, scrolled) in [(0, 150.0), (0, 300.0), (0, 900.0), (1, 200.0), (2, 900.0)] {
    load(tab, play_clumsily(crossings).history)
    tab.scroll_by(css("#story"), 0.0, -2000.0)
    tab.scroll_by(css("h1"), 0.0, scrolled)
    tab.press("enter")
    settle()
    expect tab.count(css(".interlude")) == 0
    expect is_within(tab.bounding_box(gym()), window_of(320, 480))
  }
}
