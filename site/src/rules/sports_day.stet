// The numbered courses. A layout is built a jump at a time, and a piece is only put where there's a
// safe jump to it from the one before. So those jumps are a way across that visits every piece.
//
// Friends compare cards by number, and a saved game has only its number and its turns. So any
// change to these figures, or to the order in which the dice are thrown, would rewrite their games.
import random { Rng }
import ./course { Course, CourseNumber, Round }
import ./layout { Layout, finish_mat, start_mat }
import ./legs { Body, misjudge }
import ./obstacle { Obstacle, ObstacleKind, first_hit }
import ./ordinary { ordinary_test }
import ./piece { Kind, Piece }
import ./spot { Spot }

// The course with this number, or the ordinary test if there's none.
pub fn course_for(chosen: CourseNumber?) -> Course {
  claim result.number == chosen
  claim if chosen is none { result == ordinary_test }

  number = chosen else return ordinary_test
  Course {
    number,
    borrowed: design(number, :borrowed).layout(),
    returned: design(number, :returned).layout(),
    charged: design(number, :charged).layout(),
  }
}

pub data Hop { takeoff: Spot, landing: Spot }

// `route` is a way across that wins every star.
pub data Design { pieces: List<Piece>, obstacles: List<Obstacle> = [], route: List<Hop> = [] }

fn Design.layout(self) -> Layout { Layout(@pieces, @obstacles) }

pub fn design(number: CourseNumber, round: Round) -> Design {
  if number == 1 and round == :borrowed { return first_design }
  var dice = random.stream(number, round.number)
  loop {
    if draft(round, edit dice) is some(found) { return found }
  }
}

const first_design = Design {
  pieces: ordinary_test.borrowed.pieces,
  obstacles: [
    Obstacle { kind: :hurdle, x: 380 },
    Obstacle { kind: :banner, x: 675 },
    Obstacle { kind: :hurdle, x: 1750 },
    Obstacle { kind: :banner, x: 2090 },
  ],
  route: [
    hop_between(235, 330, 530, 330),
    hop_between(616, 285, 734, 285),
    hop_between(800, 285, 790, 460),
    hop_between(810, 450, 1060, 360),
    hop_between(1150, 350, 1340, 170),
    hop_between(1345, 190, 1400, 410),
    hop_between(1430, 390, 1630, 260),
    hop_between(1630, 265, 1875, 435),
    hop_between(1880, 430, 1920, 230),
    hop_between(2029, 230, 2151, 230),
  ],
}

fn hop_between(x: Int, y: Int, to_x: Int, to_y: Int) -> Hop {
  Hop { takeoff: Spot { x, y }, landing: Spot { x: to_x, y: to_y } }
}

const plain_kinds: List<Kind> = [:mat, :bench, :vault, :drum]

// What a layout must have is dealt out over this many jumps, which is the fewest that it takes.
const hand_size = 8
const tries_for_each_jump = 80

// This is none if it came to a dead end, or reached the finish with something left out.
fn draft(round: Round, edit dice: Rng) -> Design? {
  var kinds: List<Kind> = [:hoop, :hoop, :hoop]
  if round == :charged { kinds.extend([:charged, :charged]) }
  var obstacle_kinds: List<ObstacleKind?> = [:hurdle, :banner]
  for _ in 0..dice.below(3) { obstacle_kinds.push(ObstacleKind.all[dice.below(2)]) }
  (needed_kinds, needed_obstacles) = (copy kinds, obstacle_kinds.size)

  while kinds.size < hand_size { kinds.push(plain_kind(edit dice)) }
  while obstacle_kinds.size < hand_size { obstacle_kinds.push(none) }
  dice.shuffle(edit kinds)
  dice.shuffle(edit obstacle_kinds)

  var made = Design { pieces: [start_mat] }
  while not made.pieces.has(finish_mat) {
    kind = kinds.pop() else plain_kind(edit dice)
    to_pass = obstacle_kinds.pop() else none
    if not made.add_jump(kind, to_pass, edit dice) { return none }
  }

  is_whole = made.pieces.count(piece => needed_kinds.has(piece.kind)) == needed_kinds.size
    and made.obstacles.size == needed_obstacles
    and made.route.size >= hand_size
  if is_whole { made } else { none }
}

fn plain_kind(edit dice: Rng) -> Kind { plain_kinds[dice.below(plain_kinds.size)] }

// Adds a piece of this kind, or the finish if she lands there, and any obstacle that she's
// `to_pass` on the way. It's false if no try was any good.
fn Design.add_jump(edit self, kind: Kind, to_pass: ObstacleKind?, edit dice: Rng) -> Bool {
  from = copy @pieces[@pieces.size - 1]
  for _ in 0..tries_for_each_jump {
    takeoff = from.center.plus(off_center(from.kind, to_pass, edit dice))
    way = way_over(to_pass, edit dice)
    hop = Hop { takeoff, landing: takeoff.plus(way) }
    center = hop.landing.plus(off_center(kind, to_pass, edit dice))
    to = if finish_mat.reaches(hop.landing, -inset) { finish_mat } else { Piece { kind, center } }
    if not (@has_room_for(to) and hop.is_easy(from, to)) { continue }

    if to_pass is some(obstacle_kind) {
      obstacle = Obstacle {
        kind: obstacle_kind,
        x: takeoff.x + way.x * roll(edit dice, 25, 75) / 100,
      }

      is_apart = is_beside(to, obstacle) and @pieces.all(piece => is_beside(piece, obstacle))
      if not (is_apart and hop.is_sure_to_pass(obstacle)) { continue }
      @obstacles.push(obstacle)
    }

    @pieces.push(to)
    @route.push(hop)
    return true
  }

  false
}

fn roll(edit dice: Rng, low: Int, high: Int) -> Int { low + dice.below(high - low + 1) }

// Pointing 10 cm off puts her up to this far off, in long legs that she takes for short ones.
const slip = 18

// A hop begins and ends this far inside an edge, which with her toehold allows for that.
const inset = 12

// How far ahead of a piece's center she takes off, or behind it she lands. A banner needs the edge.
fn off_center(kind: Kind, to_pass: ObstacleKind?, edit dice: Rng) -> Spot {
  half = kind.half_size(border: -inset)
  if to_pass is some(:banner) {
    return Spot { x: half.x, y: if kind.is_round { 0 } else { roll(edit dice, -half.y, half.y) } }
  }

  Spot { x: roll(edit dice, -half.x / 2, half.x), y: roll(edit dice, -half.y, half.y) }
}

// None is too long for the tiny body, even if she takes off early.
fn way_over(to_pass: ObstacleKind?, edit dice: Rng) -> Spot {
  // The last of these is the least part of its length that goes along the gym.
  (shortest, longest, least_percent) = match to_pass {
    some(:hurdle) => (285, 300, 75)
    some(:banner) => (100, 200, 80)
    none => (190, 300, 5)
  }

  length = roll(edit dice, shortest, longest)
  x = length * roll(edit dice, least_percent, 100) / 100
  across = (length * length - x * x).isqrt()
  Spot { x, y: if dice.below(2) == 0 { across } else { -across } }
}

// Pieces keep to this band of the floor, where all of them and of the runner are in the picture.
const back_limit = 85
const front_limit = 515

fn Design.has_room_for(self, next: Piece) -> Bool {
  half = next.kind.half_size()
  back_limit + half.y <= next.center.y <= front_limit - half.y
    and @pieces.all(piece => piece.center.x < next.center.x and are_apart(piece, next))
    and @obstacles.all(obstacle => is_beside(next, obstacle))
    and (next == finish_mat
      or (next.center.x < finish_mat.center.x and are_apart(next, finish_mat)))
}

// A piece's side is drawn below its top, so they need more room across the gym than along it.
fn are_apart(piece: Piece, other: Piece) -> Bool {
  way = piece.center.way_to(other.center)
  touching = piece.kind.half_size().plus(other.kind.half_size())
  way.x.abs() >= touching.x + 45 or way.y.abs() >= touching.y + 90
}

// There's room to draw the obstacle without covering any of the piece.
fn is_beside(piece: Piece, obstacle: Obstacle) -> Bool {
  obstacle.distance_from(piece.center) >= piece.kind.half_size(border: 30).x
}

fn Hop.is_easy(self, from: Piece, to: Piece) -> Bool {
  // In the wrong legs, the player has to aim wrong by about the reverse of her mistake. That spot
  // has to be in the picture, and well off her own piece, or she'd run.
  way = @takeoff.way_to(@landing)
  from.reaches(@takeoff, -inset)
    and to.reaches(@landing, -inset)
    and @takeoff.plus(misjudge(way, Body.tiny.legs, Body.lanky.legs)).is_in_gym()
    and not from.reaches(@takeoff.plus(misjudge(way, Body.lanky.legs, Body.tiny.legs)), 40)
}

const slips: List<Spot> = [
  Spot { x: -slip, y: -slip },
  Spot { x: -slip, y: slip },
  Spot { x: slip, y: -slip },
  Spot { x: slip, y: slip },
]

// Whatever the lanky body gets past, the tiny one does too.
fn Hop.is_sure_to_pass(self, obstacle: Obstacle) -> Bool {
  slips.all(early => slips.all(late => {
    first_hit([obstacle], :lanky, @takeoff.plus(early), @landing.plus(late)) is none
  }))
}
