// Three ways to plot one pupil's intended landings against her actual ones.
import ../rules/course { Round }
import ../rules/layout { Layout }
import ../rules/pair { Jump }
import ../rules/piece { Piece }
import ../rules/report { Line }
import ../rules/spot { Spot, gym_depth, gym_length }
import ../words

fn is_borrowed(jump: Jump) -> Bool { jump.body != jump.pupil.own_body }

fn percent_over(jump: Jump) -> Int {
  words.percent_over(jump.unhindered_length(), jump.intended_length())
}

fn caption(line: Line) -> Text { "Jump {line.number}: {words.commentary(line.entry)}" }

// This is pinned on the mark of a jump that a wall or an obstacle stopped.
view StopDiamond(line: Line, x: F64, y: F64) {
  <path class="stop" class.borrowed={is_borrowed(line.entry.jump)} d="M{x} {y}m0-5l5 5l-5 5l-5-5z">
    <title>{caption(line)}</title>
  </path>
}

const units_per_meter = 32

fn plotted(centimeters: Int) -> F64 { F64(centimeters * units_per_meter) / 100.0 }

// A jump that went as far as she meant it to lies on the diagonal.
pub view Distances(lines: [Line]) {
  <svg
    class="distances"
    viewBox="-34 -172 210 208"
    role="img"
    aria-label="Intended against actual distance"
  >
    for meter in 0..=5 {
      at = meter * units_per_meter
      <path class="grid" d="M0 {-at}H166M{at} 0V-166"/>
      <text x={at} y="14">"{meter}"</text>
      <text x="-9" y={4 - at}>"{meter}"</text>
    }
    <path class="ideal" d="M0 0L166-166"/>
    <text x="83" y="30">"intended (m)"</text>
    <text transform="translate(-22 -83) rotate(-90)">"actual (m)"</text>
    <text x="26" y="-146">"too far"</text>
    <text x="142" y="-12">"short"</text>
    for line in lines {
      jump = line.entry.jump
      (x, y) = (plotted(jump.intended_length()), -plotted(jump.unhindered_length()))
      <circle class="mark" class.borrowed={is_borrowed(jump)} cx={x} cy={y} r="3.2">
        <title>{caption(line)}</title>
      </circle>
      if jump.is_stopped() { <StopDiamond line={line} x={x} y={y}/> }
    }
  </svg>
}

// A bar for each jump shows her error dying away, and coming back after each swap.
pub view Errors(lines: [Line]) {
  live worst = lines.map(line => percent_over(line.entry.jump).abs()).max() else 0
  live scale = 78.0 / F64(max(@worst, 60))
  live slot = 170.0 / F64(max(lines.size, 10))
  live bar_width = @slot * 0.625

  <svg
    class="errors"
    viewBox="-34 -89 210 208"
    role="img"
    aria-label="The error of each jump, in order"
  >
    for percent in [-50, -25, 0, 25, 50] {
      y = F64(-percent) * @scale
      <path class={if percent == 0 { "ideal" } else { "grid" }} d="M0 {y}H170"/>
      <text x="-19" y={y + 4.0}>"{if percent > 0 { "+" } else { "" }}{percent}%"</text>
    }
    <text x="85" y="113">"her jumps, in order"</text>
    for i, line in lines {
      jump = line.entry.jump
      left = F64(i) * @slot
      top = (F64(-percent_over(jump)) * @scale).round_to(1)
      <path class="mark" class.borrowed={is_borrowed(jump)} d="M{left} 0V{top}h{@bar_width}V0z">
        <title>{caption(line)}</title>
      </path>
      if jump.is_stopped() {
        <StopDiamond line={line} x={left + @bar_width / 2.0} y={top}/>
      }
    }
  </svg>
}

// A floor plan's marks reach less than this many centimeters from their spots.
const mark_room = 30

// The part of the world that a floor plan shows.
data Frame { left: Int, top: Int, right: Int, bottom: Int }

spec fn Frame.has_room_for(self, spot: Spot) -> Bool {
  @left + mark_room <= spot.x <= @right - mark_room
    and @top + mark_room <= spot.y <= @bottom - mark_room
}

// She may mean to land beyond a wall, so a plan can need more room than the gym has.
fn frame_around(spots: [Spot]) -> Frame {
  claim result.has_room_for(Spot {}) and result.has_room_for(Spot { x: gym_length, y: gym_depth })
  claim every spot in spots { result.has_room_for(spot) }

  var left = 0, top = 0, right = gym_length, bottom = gym_depth
  for spot in spots {
    (left, right) = (min(left, spot.x), max(right, spot.x))
    (top, bottom) = (min(top, spot.y), max(bottom, spot.y))
  }

  Frame {
    left: left - mark_room,
    top: top - mark_room,
    right: right + mark_room,
    bottom: bottom + mark_room,
  }
}

// The gym from above, in centimeters.
pub view FloorPlan(round: Round, layout: Layout, lines: [Line]) {
  live in_round = lines.filter(line => line.entry.round == round)
  live frame =
    frame_around(@in_round.flat_map(line => [line.entry.jump.intended, line.entry.jump.actual]))

  // The title is outside the plan, so that it doesn't shrink with it.
  <small>"{round.number}. {round.title}"</small>
  <svg
    class="plan"
    data-round={round.number}
    viewBox="{@frame.left} {@frame.top} {@frame.right - @frame.left} {@frame.bottom - @frame.top}"
    role="img"
    aria-label="Her landings in round {round.number}"
  >
    <rect class="floor" width={gym_length} height={gym_depth} rx="20"/>
    for i, piece in layout.pieces key i { <Outline piece={piece}/> }
    for i, obstacle in layout.obstacles key i {
      <path class="obstacle {obstacle.kind.name}" d="M{obstacle.x} 0V{gym_depth}"/>
    }
    for line in @in_round {
      (intended, actual) = (line.entry.jump.intended, line.entry.jump.actual)
      <g class="landing">
        <title>{caption(line)}</title>
        <path d="M{intended.x} {intended.y}L{actual.x} {actual.y}"/>
        <circle class="intended" cx={intended.x} cy={intended.y} r="17"/>
        if line.entry.surface is none {
          <path class="fall" d="M{actual.x} {actual.y}m-20-20l40 40m0-40l-40 40"/>
        } else {
          <circle class="actual" cx={actual.x} cy={actual.y} r="17"/>
        }
      </g>
    }
  </svg>
}

view Outline(piece: Piece) {
  half = piece.kind.half_size()

  <rect
    x={piece.center.x - half.x}
    y={piece.center.y - half.y}
    width={piece.kind.width}
    height={piece.kind.depth}
    rx={if piece.kind.is_round { piece.kind.width } else { 16 }}
  />
}
