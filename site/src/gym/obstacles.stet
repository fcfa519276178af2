// Hurdles and banners. The picture looks straight along them, so each is drawn turned a little, and
// none is wide enough to cover a piece.
import ../rules/obstacle { Obstacle, ObstacleKind }
import ../rules/spot { Spot, gym_depth }
import ../words
import ./picture { project }

const back = project(Spot {}).y
const front = project(Spot { y: gym_depth }).y
const half_width = 18.0
const sections = 4
const section_slant = 13.0

// `lane` is how far down the picture the runner's feet are. Each has a gauge in her lane, since
// that's where its height can be seen against her.
pub view ObstacleDrawing(obstacle: Obstacle, lane: F64) {
  <g class="obstacle {obstacle.kind.name}" transform="translate({obstacle.x} 0)">
    <path class="tape" d="M0 {back}V{front}"/>
    match obstacle.kind {
      :hurdle => <Hurdle lane={lane}/>
      :banner => <Banner lane={lane}/>
    }
    <text y={front - 12.0}>{obstacle.kind.name}</text>
    <text y={front + 8.0}>{words.meters(obstacle.kind.height)}</text>
  </g>
}

view Hurdle(lane: F64) {
  pitch = (front - back) / F64(sections)

  for at in 0..sections {
    <g class="section" transform="translate(0 {back + (F64(at) + 0.5) * pitch})">
      <Section slant={section_slant}/>
    </g>
  }
  <g class="gauge" transform="translate(0 {lane.round_to(1)})">
    <ellipse rx={half_width} ry="6"/>
    <Section slant={0.0}/>
  </g>
}

// Its near end is `slant` lower in the picture than its middle, and its far end that much higher.
view Section(slant: F64) {
  (left, width, height) = (-half_width, half_width * 2.0, F64(ObstacleKind.hurdle.height))

  <g transform="matrix(1 {slant / half_width} 0 1 0 0)">
    <path class="legs" d="M{left + 2.0} 0V{-height}M{-left - 2.0} 0V{-height}"/>
    <rect class="edge" x={left} y={-height} width={width} height="16"/>
    <rect class="stripe" x="-6" y={-height} width="12" height="16"/>
  </g>
}

// Only the cloth over her lane is drawn, since nearer ones would fill the gap that she passes
// under. It's drawn upward from the tips of its hem.
view Banner(lane: F64) {
  hem = (lane - F64(ObstacleKind.banner.height)).round_to(1)

  <ellipse class="shade" cy={lane.round_to(1)} rx="26" ry="7"/>
  <g class="gauge" transform="translate(0 {hem})">
    <path class="cord" d="M-22 -88V{min(-hem, -88.0)}M22 -88V{min(-hem, -88.0)}"/>
    <path
      class="edge"
      d="M-24 -88H24C20 -60 29 -30 26 0L13 -12L0 0L-12 -12L-24 0C-20 -30 -29 -60 -24 -88z"
    />
    <path class="fold" d="M-12 -86Q-16 -56 -12 -30M10 -86Q8 -56 13 -30"/>
    <path class="trim" d="M-22 -13L-12 -23L0 -11L13 -23L25 -12"/>
    <rect class="rod" x="-28" y="-92" width="56" height="6" rx="3"/>
  </g>
}
