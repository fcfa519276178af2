// What a player does, for the page tests to share.
import json
import test_tabs { BrowserTab, css, open_blank_tab, open_tab, wait }
import ./gym/picture { project }
import ./rules/exam { Exam }
import ./rules/history { History, Turn }
import ./rules/players
import ./rules/spot { Spot }

pub fn gym() -> Text { css("#gym") }

// A test has to run every frame that it waits through, so at the usual 60 a second a whole game
// would be slow. A test that times presses against an act needs more than these.
pub fn use_few_frames(tab: BrowserTab) { tab.set_frame_rate(4) }

// Begins whatever the opening card has chosen, which puts Pip at (270, 340) in the lanky body.
pub fn swap_bodies(tab: BrowserTab) {
  use_few_frames(tab)
  tab.click("Swap bodies")
  settle()
}

// Opens the page and begins, with the ordinary test unless the address names a course.
pub fn begin(address: Str = "/") -> BrowserTab {
  tab = open_tab(address)
  swap_bodies(tab)
  tab
}

// The same, on a sports day whose number is typed in.
pub fn begin_course(typed: Str) -> BrowserTab {
  tab = open_tab("/")
  tab.click("Sports day")
  tab.type("Course number", typed)
  swap_bodies(tab)
  tab
}

pub fn open_phone(width: Int, height: Int, address: Str = "/") -> BrowserTab {
  tab = open_blank_tab()
  tab.add_touch_screen()
  tab.resize(width, height)
  tab.visit(address)
  tab
}

// Puts this game in the tab's storage, or erases what's there. An open page doesn't hear of it,
// just as one in the browser's cache wouldn't.
pub fn save(tab: BrowserTab, game: History?) {
  tab.store(:tab, "history", game.map(history => json.encode(history)), is_heard: false)
}

pub fn saved_game(tab: BrowserTab) -> History {
  json.decode<History>(tab.stored(:tab, "history") else "")
}

pub fn moves_made(tab: BrowserTab) -> List<Turn> {
  saved_game(tab).turns.filter(turn => turn != :called_next)
}

pub fn load(tab: BrowserTab, game: History?, address: Str = "/") {
  save(tab, game)
  tab.visit(address)
  use_few_frames(tab)
}

// Opens the page in a new tab that has this game saved.
pub fn resume(game: History) -> BrowserTab {
  tab = open_blank_tab()
  load(tab, game)
  tab
}

pub fn settle() { wait(5s) }

pub fn hover(tab: BrowserTab, x: Int, y: Int) {
  point = project(Spot { x, y })
  tab.point_at(gym(), point.x, point.y)
}

pub fn click(tab: BrowserTab, x: Int, y: Int) {
  hover(tab, x, y)
  tab.pointer_down()
  tab.pointer_up()
}

pub fn send(tab: BrowserTab, x: Int, y: Int) {
  click(tab, x, y)
  settle()
}

// Plays a crossing without a fall. `twin` is the test's own copy of the exam.
pub fn cross(tab: BrowserTab, edit twin: Exam) {
  while twin.phase == :crossing {
    pointed = players.next_point(twin)
    send(tab, pointed.x, pointed.y)
    _ = twin.point(pointed)
  }
}

// Opens the page, and takes Pip across in ten jumps.
pub fn after_first_crossing() -> BrowserTab {
  tab = begin()
  var twin = Exam()
  twin.call_next()
  cross(tab, edit twin)
  tab
}

pub fn attributes(tab: BrowserTab, selector: Str, names: [Str]) -> Text {
  names.map(name => tab.attribute(css(selector), name) else "missing").join(" ")
}

pub fn heading(tab: BrowserTab) -> Text { tab.texts(css(".coach h2"))[0] }

pub fn coachs_line(tab: BrowserTab) -> Text { tab.texts(css(".coach p"))[0] }

// Where the lanky body stands in the picture.
pub fn feet(tab: BrowserTab) -> Text { attributes(tab, ".figure.lanky .shadow", ["cx", "cy"]) }

// The left, top, width and height of what the svg shows, in its own units.
pub fn view_box(tab: BrowserTab, svg: Str) -> List<F64> {
  attributes(tab, svg, ["viewBox"]).split(' ').list().filter_map(word => word.to_float())
}

// Measures each shape on the screen, and gives its left, top, width and height in the svg's units.
pub fn measure(tab: BrowserTab, svg: Str, shapes: Str) -> List<List<Int>> {
  frame = tab.bounding_box(css(svg))
  shown = view_box(tab, svg)
  unit = shown[2] / frame.width
  tab.bounding_boxes(css("{svg} {shapes}")).map(box => {
    (left, top) = (shown[0] + (box.x - frame.x) * unit, shown[1] + (box.y - frame.y) * unit)
    [left, top, box.width * unit, box.height * unit].map(size => size.round().to_int_clamped())
  })
}
