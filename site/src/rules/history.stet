// A test is saved as what the player did. Playing that back through the rules means that no saved
// text, however it was changed, can give a pupil a habit that she didn't earn.
import json { Json }
import ./exam { Exam }
import ./spot { Spot }

pub type Turn = called_next | pointed(x: i16, y: i16)
pub Turn is Json

pub data History { turns: List<Turn> = [] }
pub History is Json

pub fn History.replay(self) -> Exam {
  var replayed = Exam()
  for turn in @turns {
    match turn {
      :called_next => replayed.call_next()
      :pointed(x, y) => _ = replayed.point(Spot { x, y })
    }
  }

  replayed
}

test "any history can be played back" (history: History) {
  expect history.replay().place.is_in_gym()
}
