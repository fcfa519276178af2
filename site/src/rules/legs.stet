// Why a jump goes wrong, and what a landing teaches.
//
// A body has legs. A mind has a habit, which is the legs that it expects to find. She picks the
// effort that would be right for her habit, and the real legs deliver it.
import ./spot { Spot }

// The longest jump that a pair of legs can make, in centimeters.
pub type Strength = Int where 320 <= it <= 500

// How far uneven legs throw a jump to the left, in millimeters for each meter forward.
pub type Pull = Int where 0 <= it <= 200

pub data Legs { strength: Strength, pull: Pull }

// The goalkeeper's kicking leg is stronger than her other one, so her body pulls to one side.
// `height` is in centimeters.
pub table Body | height: Int | legs: Legs {
  tiny         | 140         | Legs { strength: 320, pull: 0 }
  lanky        | 200         | Legs { strength: 500, pull: 200 }
}

// A landing closes one part in this many of the gap between a habit and the legs.
const lesson_parts = 5

// Where she really goes when she means to go by `intended`.
pub fn misjudge(intended: Spot, habit: Legs, legs: Legs) -> Spot {
  // Someone who knows her legs goes exactly where she means to.
  claim if habit == legs { result == intended }

  // Straight down the gym, she covers the same share of the legs' reach as she meant to of her own.
  claim if intended.y == 0 { result.x == intended.x * legs.strength / habit.strength }

  // She veers by as much of the legs' pull as she doesn't expect.
  claim if intended.y == 0 { result.y == result.x * (habit.pull - legs.pull) / 1000 }

  // In any direction, she's stretched and thrown in that way, to within 3 cm of rounding.
  spec veer = legs.pull - habit.pull
  spec whole = habit.strength * 1000
  claim (result.x * whole - (intended.x * 1000 + intended.y * veer) * legs.strength).abs()
    < 3 * whole
  claim (result.y * whole - (intended.y * 1000 - intended.x * veer) * legs.strength).abs()
    < 3 * whole

  ahead = intended.scaled(legs.strength, habit.strength)
  to_her_left = Spot { x: ahead.y, y: -ahead.x }
  aside = to_her_left.scaled(legs.pull - habit.pull, 1000)
  spec lost_x = ahead.x * habit.strength - intended.x * legs.strength
  spec lost_y = ahead.y * habit.strength - intended.y * legs.strength
  proof roundings_stay_small(lost_x, lost_y, aside.x * 1000 - ahead.y * veer, veer, habit.strength)
  proof roundings_stay_small(lost_y, -lost_x, aside.y * 1000 + ahead.x * veer, veer, habit.strength)
  ahead.plus(aside)
}

// The first three are the remainders of the divisions that go into one part of a misjudged way.
proof fn roundings_stay_small(along: Int, across: Int, aside: Int, veer: Int, strength: Int) {
  require along.abs() < strength and across.abs() < strength
  require aside.abs() < 1000 and veer.abs() <= 200
  claim (along * 1000 + across * veer + aside * strength).abs() < 3000 * strength
}

// Her habit after one more landing on these legs.
pub fn learn(habit: Legs, legs: Legs) -> Legs {
  claim is_closer(result.strength, habit.strength, legs.strength)
  claim is_closer(result.pull, habit.pull, legs.pull)
  claim is_a_fifth_of(result.strength - habit.strength, legs.strength - habit.strength)
  claim is_a_fifth_of(result.pull - habit.pull, legs.pull - habit.pull)

  Legs { strength: nudge(habit.strength, legs.strength), pull: nudge(habit.pull, legs.pull) }
}

// A wrong guess gets better without passing the truth, and a right one stays right.
spec fn is_closer(now: Int, before: Int, truth: Int) -> Bool {
  before < now <= truth or truth <= now < before or (before == truth and now == truth)
}

spec fn is_a_fifth_of(step: Int, gap: Int) -> Bool { gap - 5 < step * 5 < gap + 5 }

// The step is rounded up, so that the last of the gap closes too.
fn nudge(guess: Int, truth: Int) -> Int {
  step = (truth - guess).abs().ceil_div(lesson_parts)
  if guess < truth { guess + step } else { guess - step }
}

// How well a habit fits the legs, from 0 for the other body's habit to 100 for a perfect one.
pub fn familiarity(habit: Legs, legs: Legs) -> Int {
  claim 0 <= result <= 100
  claim (result == 100) == (habit.strength == legs.strength)

  widest_gap = Body.lanky.legs.strength - Body.tiny.legs.strength
  (widest_gap - (legs.strength - habit.strength).abs()) * 100 / widest_gap
}
