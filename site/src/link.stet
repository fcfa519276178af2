// Links to a course, which end as in "?course=417".
import browser
import router
import ./game
import ./rules/choice { choice_from_link }
import ./rules/course { CourseNumber }
import ./toolbar

// This is kept from the address that the page was loaded at.
var given_course = router.query("course")

// Until just after it's shown, a prerendered page has only a copy of the tab's storage. This turns
// true as the tab's own takes its place, and the link then has to be followed afresh.
pub var was_prerendered = false

task hear_prerendering_end {
  document.on("prerenderingchange", _ => @was_prerendered = true)
  await until false
}

// Chooses the course that the page's address named, if it named one.
pub fn follow() {
  // A page that's loaded ahead of time may never be asked for, or not until the game has moved on.
  while not Window.is_visible() { await Window.wait_for(["visibilitychange"]) }
  _ = game.catch_up()

  linked = choice_from_link(@given_course else return)
  if game.exam.phase != :lining_up {
    await toolbar.offer_to_start_over(match linked.number() {
      some(number) => "Start over on course {number}?"
      none => "This link has no course that you can play. Start over anyway?"
    })
  }

  // This does nothing to a game that the player has kept.
  game.choose(linked)

  // If the link stayed in the address, a reload would follow it again.
  window.history.replace_state(window.history.state, "", page_address())
}

// This has no query or fragment.
fn page_address() -> Text { window.location.origin + window.location.pathname }

pub fn to_course(number: CourseNumber) -> Text { "{page_address()}?course={number}" }
