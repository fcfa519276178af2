// How measurements and events are put to the player.
import ./rules/exam { Entry }
import ./rules/legs { Body, Legs }
import ./rules/obstacle { Hit }
import ./rules/pair { Jump, Pupil }
import ./rules/report { Tally }
import ./rules/stop { StopKind }

// Errors below these are too small to be worth correcting for.
const noticeable_percent = 5
const noticeable_pull = 40

pub fn meters(centimeters: Int) -> Text { "{(F64(centimeters) / 100.0).to_fixed(2)} m" }

// How much more `actual` is than `intended`, to the nearest percent.
pub fn percent_over(actual: Int, intended: Int) -> Int {
  (F64(actual - intended) * 100.0 / F64(intended)).round().to_int_clamped()
}

pub table whose_legs(pupil: Pupil, body: Body) -> Str {
  :pip   | :lanky => "Greta’s legs"
  :greta | :tiny  => "Pip’s legs"
  _      | _      => "her own legs"
}

pub fn tendency(habit: Legs, legs: Legs) -> Text {
  over = percent_over(legs.strength, habit.strength)
  veer = legs.pull - habit.pull
  side = if veer > 0 { "left" } else { "right" }
  ending = if veer.abs() < noticeable_pull { "" } else { ", veers to her {side}" }
  if over == 0 { return "Lands where you point{ending}" }
  if over > 0 { "Goes {over}% too far{ending}" } else { "Falls {-over}% short{ending}" }
}

pub fn advice(habit: Legs, legs: Legs) -> Text {
  over = percent_over(legs.strength, habit.strength)
  veer = legs.pull - habit.pull
  if over.abs() < noticeable_percent { return "She’s got it. Point right where you want her." }
  distance = if over > 0 { "short of" } else { "past" }
  side = if veer > 0 { "right" } else { "left" }
  ending = if veer.abs() < noticeable_pull { "" } else { ", and a little to her {side}" }
  "Point {distance} where you want her{ending}."
}

// The jump's Result, as the report card has it.
pub fn result_of(entry: Entry) -> Text {
  spec stop = entry.jump.stop
  claim (result == "Hit the wall") == (stop is some(:wall))
  claim (result == "Hit the hurdle")
    == (stop is some(:obstacle(hit)) and hit.obstacle.kind == :hurdle)
  claim (result == "Hit the banner")
    == (stop is some(:obstacle(hit)) and hit.obstacle.kind == :banner)

  if entry.jump.stopped_by() is some(thing) { return "Hit the {thing.name}" }
  kind = entry.surface else return "Fell on the floor"
  if entry.has_star { "Won a star" } else { "Landed on the {kind.noun}" }
}

pub fn commentary(entry: Entry) -> Text {
  jump = entry.jump
  verb = if jump.is_stopped() { "would have gone" } else { "went" }
  detail = if jump.hit() is some(hit) { ", {shortfall(hit)}" } else { "" }
  "{jump.pupil.title} meant {meters(jump.intended_length())} and {verb} "
    + "{meters(jump.unhindered_length())}. {result_of(entry)}{detail}."
}

pub fn shortfall(hit: Hit) -> Text {
  "{hit.by} cm too {if hit.obstacle.kind == :hurdle { "low" } else { "high" }}"
}

// All that has stopped these jumps, as in "the hurdle or the wall". It's none if nothing has.
pub fn things_hit(jumps: [Jump]) -> Text? {
  met = jumps.filter_map(jump => jump.stopped_by())
  var things = StopKind.all.filter(kind => met.has(kind)).map(kind => "the {kind.name}")
  last = try things.pop()
  if things.is_empty() { last } else { "{things.join(", ")} or {last}" }
}

pub fn score(tally: Tally) -> Text {
  "{tally.stars.with_noun("star", "stars")}, {tally.falls.with_noun("fall", "falls")}"
}
