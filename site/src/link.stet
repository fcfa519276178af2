// Links to a course, which end as in "?course=417".
import browser
import router
import ./game
import ./rules/choice { Choice, choice_from_link }
import ./rules/course { CourseNumber }
import ./starting_over

// This is kept from the address that the page was loaded at.
var given_course = router.query("course")

var was_prerendered = false

task hear_prerendering_end {
  document.on("prerenderingchange", _ => @was_prerendered = true)
  await until false
}

// This draws nothing. Once it's on the page, it follows the link that the page was opened by.
pub view LinkFollower() {
  // Until just after it's shown, a prerendered page has only a copy of the tab's storage. Whatever
  // was done to that is lost as the tab's own takes its place, so the link is followed afresh.
  task follow_link {
    restart on @was_prerendered

    await follow()
  }
}

// Chooses the course that the page's address named, if it named one.
fn follow() {
  // A page that's loaded ahead of time may never be asked for, or not until the game has moved on.
  while not Window.is_visible() { await Window.wait_for(["visibilitychange"]) }
  _ = game.catch_up()

  linked = choice_from_link(@given_course else return)
  if game.exam.phase == :lining_up or await starting_over.offer(question_for(linked)) {
    game.choose(linked)
  } else {
    // The game that's kept may have moved on, if the player left with the question open.
    _ = game.catch_up()
  }

  // If the link stayed in the address, a reload would follow it again.
  window.history.replace_state(window.history.state, "", page_address())
}

fn question_for(linked: Choice) -> Text {
  match linked.number() {
    some(number) => "Start over on course {number}?"
    none => "This link has no course that you can play. Start over anyway?"
  }
}

// This has no query or fragment.
fn page_address() -> Text { window.location.origin + window.location.pathname }

pub fn to_course(number: CourseNumber) -> Text { "{page_address()}?course={number}" }
