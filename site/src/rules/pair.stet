// The two pupils: who is in which body, what each has learned, and every jump that they've made.
import ./legs { Body, Legs, learn, misjudge }
import ./obstacle { Hit, Obstacle, first_hit, is_first_hit }
import ./spot { Spot, gym_depth, gym_length }
import ./stop { Stop, StopKind }

pub table Pupil | title: Str | own_body: Body {
  pip           | "Pip"      | :tiny
  greta         | "Greta"    | :lanky
}

// `intended` is where the pupil meant to land, `unhindered` is where she would have with nothing in
// her way, and `actual` is where she did. `stop` is what was in her way.
pub data Jump {
  pupil: Pupil,
  body: Body,
  takeoff: Spot,
  intended: Spot,
  unhindered: Spot,
  actual: Spot,
  stop: Stop? = none,
}
  // Only an obstacle can stop her just where she was coming down anyway.
  where stop is some(:obstacle(_)) or (stop is none) == (actual == unhindered)

pub fn Jump.intended_length(self) -> Int { @takeoff.way_to(@intended).length() }

pub fn Jump.actual_length(self) -> Int { @takeoff.way_to(@actual).length() }

// How far she would have gone with nothing in her way, which is what shows how she misjudged.
pub fn Jump.unhindered_length(self) -> Int {
  claim if not @is_stopped() { result == @actual_length() }

  @takeoff.way_to(@unhindered).length()
}

pub fn Jump.is_stopped(self) -> Bool { @stop is not none }

pub fn Jump.stopped_by(self) -> StopKind? { @stop.map(stop => stop.kind()) }

// This is none unless it was an obstacle that stopped her.
pub fn Jump.hit(self) -> Hit? {
  if @stop is some(:obstacle(hit)) { hit } else { none }
}

pub fn Jump.miss(self) -> Int { @intended.way_to(@actual).length() }

pub type Pair {
  pub readonly is_swapped: Bool,
  pub readonly jumps: List<Jump>,
  pips_habit: Legs,
  gretas_habit: Legs,
}
  // A pupil's aim comes from her own jumps, and from nothing else.
  claim @pips_habit == taught_by(@jumps.filter(jump => jump.pupil == :pip), Body.tiny.legs)
  claim @gretas_habit == taught_by(@jumps.filter(jump => jump.pupil == :greta), Body.lanky.legs)

// The habit that these jumps leave in someone who began with `first`.
spec fn taught_by(jumps: [Jump], first: Legs) -> Legs {
  latest = jumps.last() else return first
  learn(taught_by(jumps[..jumps.size - 1], first), latest.body.legs)
}

// Each begins in her own body, and knows it perfectly.
pub fn Pair.new() -> Pair {
  claim result.jumps.is_empty()
  claim every pupil: Pupil { result.pupil_in(pupil.own_body) == pupil }

  Pair { is_swapped: false, jumps: [], pips_habit: Body.tiny.legs, gretas_habit: Body.lanky.legs }
}

pub fn Pair.habit_of(self, pupil: Pupil) -> Legs {
  claim result == taught_by(@jumps.filter(jump => jump.pupil == pupil), pupil.own_body.legs)

  match pupil {
    :pip => @pips_habit
    :greta => @gretas_habit
  }
}

pub fn Pair.pupil_in(self, body: Body) -> Pupil {
  claim (result.own_body != body) == @is_swapped

  if (body == :tiny) == @is_swapped { :greta } else { :pip }
}

pub fn Pair.body_of(self, pupil: Pupil) -> Body {
  claim @pupil_in(result) == pupil

  if @pupil_in(:tiny) == pupil { :tiny } else { :lanky }
}

pub fn Pair.swap(edit self) {
  claim every body: Body { @pupil_in(body) != (old self).pupil_in(body) }
  claim every pupil: Pupil { @habit_of(pupil) == (old self).habit_of(pupil) }
  claim @jumps == old @jumps

  @is_swapped = not @is_swapped
}

// The jump that this body would make. She never tries for more than she believes she can reach.
pub fn Pair.foresee(self, body: Body, takeoff: Spot, pointed: Spot, obstacles: [Obstacle]) -> Jump {
  claim result.body == body and result.pupil == @pupil_in(body) and result.takeoff == takeoff

  // She means to land where the player points, or as far toward it as her own habit allows.
  spec believed_reach = @habit_of(@pupil_in(body)).strength
  claim if takeoff.way_to(pointed).length() <= believed_reach { result.intended == pointed }
  claim result.intended == takeoff.plus(takeoff.way_to(pointed).limited_to(believed_reach))

  // The habit is the mind's and the strength is the body's, however often they've swapped.
  claim result.unhindered
    == takeoff.plus(misjudge(takeoff.way_to(result.intended), @habit_of(result.pupil), body.legs))

  // The first obstacle that she fails stops her, which depends only on her flight and her body.
  spec end = result.unhindered
  claim is_first_hit(result.hit(), obstacles, body, takeoff, end)
  claim if result.stop is some(:obstacle(hit)) {
    result.actual == hit.obstacle.crossing(takeoff, end).kept_in_gym()
  } else {
    result.actual == end.kept_in_gym()
  }

  // Otherwise she hits a wall if she would have come down beyond any side, but not exactly on one.
  spec is_beyond = end.x < 0 or end.x > gym_length or end.y < 0 or end.y > gym_depth
  claim (result.stop is some(:wall)) == (result.stop is not some(:obstacle(_)) and is_beyond)

  pupil = @pupil_in(body)
  habit = @habit_of(pupil)
  way = takeoff.way_to(pointed).limited_to(habit.strength)
  unhindered = takeoff.plus(misjudge(way, habit, body.legs))
  free = Jump { pupil, body, takeoff, intended: takeoff.plus(way), unhindered, actual: unhindered }
  if first_hit(obstacles, body, takeoff, unhindered) is some(hit) {
    actual = hit.obstacle.crossing(takeoff, unhindered).kept_in_gym()
    return Jump { ..free, actual, stop: :obstacle(hit) }
  }

  if unhindered.is_in_gym() { return free }
  Jump { ..free, actual: unhindered.kept_in_gym(), stop: :wall }
}

pub fn Pair.jump(
  edit self,
  body: Body,
  takeoff: Spot,
  pointed: Spot,
  obstacles: [Obstacle],
) -> Jump {
  claim result == (old self).foresee(body, takeoff, pointed, obstacles)
  claim @jumps == old @jumps + [result]
  claim @is_swapped == old @is_swapped

  // The one who jumped learns, and the one who watched doesn't.
  claim @habit_of(result.pupil) == learn((old self).habit_of(result.pupil), body.legs)
  claim every other: Pupil {
    other == result.pupil or @habit_of(other) == (old self).habit_of(other)
  }

  jump = @foresee(body, takeoff, pointed, obstacles)
  match jump.pupil {
    :pip => @pips_habit = learn(@pips_habit, body.legs)
    :greta => @gretas_habit = learn(@gretas_habit, body.legs)
  }

  @jumps.push(jump)
  jump
}

// Take two games in which a pupil has made the same jumps, and is now in the same body. Whatever
// the other pupil did in them, and however often they swapped, her next jump is the same in both.
pub proof fn only_her_own_jumps_matter(
  one: Pair,
  another: Pair,
  body: Body,
  takeoff: Spot,
  pointed: Spot,
  obstacles: [Obstacle],
) {
  require one.pupil_in(body) == another.pupil_in(body)
  require one.jumps.filter(jump => jump.pupil == one.pupil_in(body))
    == another.jumps.filter(jump => jump.pupil == one.pupil_in(body))
  claim one.foresee(body, takeoff, pointed, obstacles)
    == another.foresee(body, takeoff, pointed, obstacles)
}

// The plots compare these two lengths, which are the same wherever in the gym she makes the jump,
// and whatever is in her way.
pub proof fn nothing_in_her_way_changes_what_is_plotted(
  one: Jump,
  another: Jump,
  pair: Pair,
  way: Spot,
  these: [Obstacle],
  those: [Obstacle],
) {
  require one == pair.foresee(one.body, one.takeoff, one.takeoff.plus(way), these)
  require another == pair.foresee(one.body, another.takeoff, another.takeoff.plus(way), those)
  claim one.intended_length() == another.intended_length()
  claim one.unhindered_length() == another.unhindered_length()
}
