// Links to a course, which end as in "?course=417".
import browser
import router
import ./game
import ./rules/choice { choice_from_link }
import ./rules/course { CourseNumber }
import ./toolbar

// Chooses the course that the page's address names, if it names one.
pub fn follow() {
  linked = choice_from_link(router.query("course") else return)
  if game.exam.phase != :lining_up {
    await toolbar.offer_to_start_over(match linked.number() {
      some(number) => "Start over on course {number}?"
      none => "This link has no course that you can play. Start over anyway?"
    })
  }

  // This does nothing to a game that the player has kept.
  game.choose(linked)

  // If the link stayed in the address, a reload would follow it again.
  window.history.replace_state(window.history.state, "", page_address())
}

// This has no query or fragment.
fn page_address() -> Text { window.location.origin + window.location.pathname }

pub fn to_course(number: CourseNumber) -> Text { "{page_address()}?course={number}" }
