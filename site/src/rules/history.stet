// A test is saved as what the player did. Playing that back through the rules means that no saved
// text, however it was changed, can give a pupil a habit that she didn't earn.
import json { Json }
import ./course { Course, CourseNumber }
import ./exam { Exam }
import ./sports_day { course_for }
import ./spot { Spot }

pub type Turn = called_next | pointed(x: i16, y: i16)
pub Turn is Json

// `course` is none for the ordinary test.
pub data History { turns: List<Turn> = [], course: CourseNumber? = none }
pub History is Json

pub fn History.replay(self) -> Exam {
  claim identical(result, played(course_for(@course), @turns))

  var replayed = Exam(course_for(@course))
  for at, turn in @turns {
    invariant identical(replayed, played(course_for(@course), @turns[..at]))

    match turn {
      :called_next => replayed.call_next()
      :pointed(x, y) => _ = replayed.point(Spot { x, y })
    }
  }

  replayed
}

// The test as it stands when every one of these turns has been taken, once each and in order.
spec fn played(chosen: Course, turns: [Turn]) -> Exam {
  latest = turns.last() else return Exam(chosen)
  after_turn(played(chosen, turns[..turns.size - 1]), latest)
}

// This is only for `played`, since a spec function can't make these calls itself.
fn after_turn(take state: Exam, turn: Turn) -> Exam {
  if turn is :pointed(x, y) { _ = state.point(Spot { x, y }) } else { state.call_next() }
  state
}

test "any history can be played back" (history: History) {
  expect history.replay().place.is_in_gym()
}
