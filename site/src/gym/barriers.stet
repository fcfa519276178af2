// Hurdles and banners. The picture looks straight along them, so each is drawn in sections that are
// turned a little, and none is wide enough to cover a piece.
import ../rules/obstacle { Barrier, Obstacle }
import ../rules/spot { Spot, gym_depth }
import ../words
import ./picture { project }

const half_width = 18.0
const sections = 4
const section_slant = 13.0
const cloth_drop = 64.0

// `lane` is how far down the picture the runner's feet are. The section in her lane is the bold
// one, since that's the one whose height she can be seen against.
pub view Hindrance(obstacle: Obstacle, lane: F64) {
  live back = project(Spot {}).y
  live front = project(Spot { y: gym_depth }).y
  live pitch = (@front - @back) / F64(sections)
  live height = F64(obstacle.kind.height)

  <g class="obstacle {obstacle.kind.name}" transform="translate({obstacle.x} 0)">
    <path class="tape" d="M0 {@back}V{@front}"/>
    if obstacle.kind == :banner {
      <path class="rope" d="M0 0V{@front - @height}"/>
    }
    for at in 0..sections {
      <g class="section" transform="translate(0 {@back + (F64(at) + 0.5) * @pitch})">
        <Section kind={obstacle.kind} slant={section_slant}/>
      </g>
    }
    <g class="gauge" transform="translate(0 {lane.round_to(1)})">
      <ellipse rx={half_width} ry="6"/>
      if obstacle.kind == :banner { <path class="plumb" d="M0 0V{-@height}"/> }
      <Section kind={obstacle.kind} slant={0.0}/>
    </g>
    <text y={@front - 12.0}>{obstacle.kind.name}</text>
    <text y={@front + 8.0}>{words.meters(obstacle.kind.height)}</text>
  </g>
}

// Its near end is `slant` lower in the picture than its middle, and its far end that much higher.
view Section(kind: Barrier, slant: F64) {
  (left, width, height) = (-half_width, half_width * 2.0, F64(kind.height))

  <g transform="matrix(1 {slant / half_width} 0 1 0 0)">
    match kind {
      :hurdle => {
        <path class="legs" d="M{left + 2.0} 0V{-height}M{-left - 2.0} 0V{-height}"/>
        <rect class="edge" x={left} y={-height} width={width} height="16"/>
        <rect class="stripe" x="-6" y={-height} width="12" height="16"/>
      }
      :banner => {
        <rect class="edge" x={left} y={-height - cloth_drop} width={width} height={cloth_drop}/>
        <rect class="stripe" x={left} y={-height - 14.0} width={width} height="7"/>
      }
    }
  </g>
}
