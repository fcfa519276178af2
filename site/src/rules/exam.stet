// The obstacle test. In each round the lanky body crosses the gym, and then the tiny one.
import ./course { Course, Round }
import ./layout { Layout, no_obstacle_divides, start_mat, starting_spot }
import ./legs { Body }
import ./obstacle { is_first_hit }
import ./ordinary { ordinary_test }
import ./pair { Jump, Pair, Pupil }
import ./piece { Kind, Piece }
import ./spot { Spot }

pub type Phase = lining_up | crossing | across

// A jump as the coach wrote it down. `surface` is none if she fell on the floor.
pub data Entry { jump: Jump, round: Round, surface: Kind?, has_star: Bool }

pub data Run { from: Spot, to: Spot, is_cut_short: Bool }
pub type Move = run(Run) | leap(Entry)

pub type Exam {
  pub readonly course: Course,
  pub readonly pair: Pair = Pair(),
  pub readonly phase: Phase = :lining_up,
  pub readonly round: Round = :borrowed,
  pub readonly runner: Body = :lanky,
  pub readonly place: Spot = starting_spot,
  pub readonly footing: Piece = start_mat,
  pub readonly entries: List<Entry> = [],
  emptied_hoops: List<Piece> = [],
}
  // The coach has exactly one entry for each jump, in order.
  claim @entries.map(entry => entry.jump) == @pair.jumps
  // The runner is never left standing on the floor, or on another round's apparatus.
  claim @footing.holds(@place)
  claim @course.layout(@round).pieces.has(@footing)
  // Who is in which body follows from the swaps that were due, and from no others.
  claim @pair.is_swapped == (swaps_due(@phase, @round, @entries) % 2 == 1)
  // They spend all of the first round in each other's bodies, and all of the second in their own.
  claim if @phase != :lining_up and @round != :charged { @pair.is_swapped == (@round == :borrowed) }
  claim if @phase == :lining_up { @round == :borrowed and @entries.is_empty() }

// A swap is due at the start of each round, and at each landing on a charged mat.
spec fn swaps_due(phase: Phase, round: Round, entries: [Entry]) -> Int {
  if phase == :lining_up { return 0 }
  round.number + entries.count(entry => entry.surface is some(:charged))
}

pub fn Exam.new(take course: Course = ordinary_test) -> Exam {
  claim result.course == course and result.entries.is_empty() and result.crossings_begun() == 0

  Exam { course }
}

pub fn Exam.layout(self) -> read Layout { @course.layout(@round) }

pub fn Exam.pupil(self) -> Pupil {
  claim @pair.body_of(result) == @runner

  @pair.pupil_in(@runner)
}

spec fn Exam.crossings_begun(self) -> Int {
  if @phase == :lining_up { return 0 }
  if @runner == :lanky { @round.number * 2 - 1 } else { @round.number * 2 }
}

pub fn Exam.is_over(self) -> Bool {
  claim result == (@crossings_begun() == 6 and @phase != :crossing)

  @phase == :across and @round == :charged and @runner == :tiny
}

pub fn Exam.this_crossing(self) -> List<Entry> {
  @entries.filter(entry => entry.round == @round and entry.jump.body == @runner)
}

// Each hoop holds a star for each runner.
pub fn Exam.has_star_on(self, piece: Piece) -> Bool {
  claim if result { piece.kind == :hoop }

  piece.kind == :hoop and not @emptied_hoops.has(piece)
}

// What pointing there would do. She runs to a spot on the piece that she's on, and jumps to any
// other.
pub fn Exam.foresee(self, pointed: Spot) -> Move {
  spec aimed = @pair.foresee(@runner, @place, pointed, @layout().obstacles)
  claim (result is :run(_)) == @footing.holds(pointed)

  // A run is misjudged just as a jump would be, and no obstacle changes it.
  spec heading = @pair.foresee(@runner, @place, pointed, []).actual
  claim if result is :run(run) {
    run.from == @place and run.to == @footing.end_of_run(@place, @place.way_to(heading))
  }

  // The coach goes by where she came down, and not by where she meant to.
  spec landed_on = @layout().piece_at(aimed.actual)
  claim if result is :leap(entry) {
    entry.jump == aimed
      and entry.round == @round
      and entry.surface == landed_on?.kind
      and entry.has_star == (landed_on is some(hoop) and @has_star_on(hoop))
  }

  // Hitting a wall or an obstacle is always a fall.
  claim if result is :leap(entry) and entry.jump.is_stopped() {
    entry.surface is none and not entry.has_star
  }

  if @footing.holds(pointed) {
    end = @pair.foresee(@runner, @place, pointed, []).actual
    to = @footing.end_of_run(@place, @place.way_to(end))
    return :run(Run { from: @place, to, is_cut_short: to != end })
  }

  jump = @pair.foresee(@runner, @place, pointed, @layout().obstacles)
  piece = @layout().piece_at(jump.actual)
  has_star = piece is some(found) and @has_star_on(found)
  :leap(Entry { jump, round: @round, surface: piece?.kind, has_star })
}

// Sends the runner toward a spot. This is none if nobody is crossing.
pub fn Exam.point(edit self, pointed: Spot) -> Move? {
  claim result == if old @phase == :crossing { some((old self).foresee(pointed)) } else { none }
  claim if result is some(:leap(entry)) {
    @entries == old @entries + [entry]
  } else {
    @entries == old @entries and identical(@pair, old @pair)
  }

  claim @course == old @course and @round == old @round and @runner == old @runner
  claim if result is none { identical(self, old self) }
  claim if result is some(:run(run)) { identical(self, Exam { ..old self, place: run.to }) }

  // She stays where she lands, unless she fell. Only the finish ends her crossing.
  claim if result is some(:leap(entry)) {
    @place == (if entry.surface is none { old @place } else { entry.jump.actual })
      and @footing == (@layout().piece_at(entry.jump.actual) else old @footing)
      and @phase == (if entry.surface is some(:finish) { :across } else { :crossing })
  }

  // Nobody gets to the other side of an obstacle, except by a jump that clears it.
  claim every obstacle in @layout().obstacles {
    (old @place.x < obstacle.x) == (@place.x < obstacle.x)
      or (result is some(:leap(_)) and obstacle.is_passed(@runner, old @place, @place, 0))
  }

  // The star that she wins is gone from its hoop, and the others stay as they were.
  spec won_star = result is some(:leap(entry)) and entry.has_star
  claim every hoop: Piece {
    @has_star_on(hoop) == ((old self).has_star_on(hoop) and not (won_star and hoop == @footing))
  }

  if @phase != :crossing { return none }
  move = @foresee(pointed)
  match move {
    :run(run) => {
      proof no_obstacle_divides(@layout(), @footing, @place)
      proof no_obstacle_divides(@layout(), @footing, run.to)
      @place = run.to
    }
    :leap(entry) => {
      spot = @pair.jump(@runner, @place, pointed, @course.layout(@round).obstacles).actual
      @entries.push(entry)

      // After a fall, she goes back to where she took off.
      piece = @course.layout(@round).piece_at(spot) else return move
      proof landing_beyond_means_passing(@course.layout(@round), @runner, @footing, @place, spot)
      (@footing, @place) = (piece, spot)
      if entry.has_star { @emptied_hoops.push(piece) }
      if piece.kind == :charged { @pair.swap() }
      if piece.kind == :finish { @phase = :across }
    }
  }

  move
}

// She never stands on an obstacle's line, so a flight that changes her side of one has reached it.
proof fn landing_beyond_means_passing(
  layout: Layout,
  body: Body,
  footing: Piece,
  from: Spot,
  to: Spot,
) {
  require layout.pieces.has(footing) and footing.holds(from)
  require is_first_hit(none, layout.obstacles, body, from, to)
  claim every obstacle in layout.obstacles {
    (from.x < obstacle.x) == (to.x < obstacle.x) or obstacle.is_passed(body, from, to, 0)
  }

  no_obstacle_divides(layout, footing, from)
}

// Calls the next runner to the start. Each round begins with a swap.
pub fn Exam.call_next(edit self) {
  claim @course == old @course and @entries == old @entries

  // The six crossings come one after another, and none can be cut short, skipped or run again.
  spec is_due = old @phase != :crossing and (old self).crossings_begun() < 6
  claim if not is_due { identical(self, old self) }
  claim if is_due { @crossings_begun() == (old self).crossings_begun() + 1 }
  claim if is_due {
    @phase == :crossing and @footing == start_mat and @place == starting_spot
  }

  // Each runner finds a star in every hoop.
  claim if is_due {
    every piece: Piece { @has_star_on(piece) == (piece.kind == :hoop) }
  }

  if @phase == :crossing or @is_over() { return }
  if @phase == :across and @runner == :lanky {
    @runner = :tiny
  } else {
    if @phase == :across {
      @round = if @round == :borrowed { :returned } else { :charged }
    }

    @runner = :lanky
    @pair.swap()
  }

  @phase = :crossing
  (@footing, @place) = (start_mat, starting_spot)
  @emptied_hoops.clear()
}
