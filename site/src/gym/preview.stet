// What the player is shown of a move before it's made.
import ../rules/exam { Exam, Move }
import ../rules/pair { Jump }
import ../rules/spot { Spot }
import ../words { meters, shortfall }
import ./picture { Point, project }

// `target` is where she means to go. `jump` is none for a run, and `is_flat_out` says that the
// player is pointing farther than she believes she can reach.
pub data Preview {
  target: Point,
  label: Text,
  jump: Jump? = none,
  is_flat_out: Bool = false,
  forecast: Forecast?,
}

// `mark` is where she'll really end up, and `warning` says how far out she'll be at an obstacle.
pub data Forecast { mark: Point, is_safe: Bool, warning: Text? = none }

pub fn preview_of(exam: Exam, pointed: Spot, shows_landing: Bool) -> Preview {
  move = exam.foresee(pointed)
  forecast = if shows_landing { some(forecast_of(move)) } else { none }
  :leap(entry) = move else return Preview { target: project(pointed), label: "Run", forecast }
  jump = entry.jump
  is_flat_out = jump.intended != pointed
  label = "{if is_flat_out { "Flat out:" } else { "Jump" }} {meters(jump.intended_length())}"
  Preview { target: project(jump.intended), label, jump, is_flat_out, forecast }
}

fn forecast_of(move: Move) -> Forecast {
  match move {
    :run(run) => Forecast { mark: project(run.to), is_safe: true }
    :leap(entry) => Forecast {
      mark: project(entry.jump.actual),
      is_safe: entry.surface is not none,
      warning: entry.jump.hit().map(shortfall),
    }
  }
}
