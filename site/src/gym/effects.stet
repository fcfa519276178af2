// Speech, dust and confetti.
import ../rules/exam { Entry }
import ./acts { Act }
import ./camera
import ./picture { Point, project }

pub view Bubble(text: Str, at: Point) {
  // SVG can't fit a box to its text, so this allows a generous width for each letter.
  live half_width = F64(text.char_count()) * 5.2 + 20.0
  live shift = max(camera.left + @half_width + 8.0 - at.x, 0.0)

  <g class="bubble" transform="translate({at.svg()})">
    <rect x={@shift - @half_width} y="-38" width={@half_width * 2.0} height="38" rx="16"/>
    <path d="M-8-1L0 9L8-1"/>
    <text x={@shift} y="-12">{text}</text>
  </g>
}

pub view Effects(act: Act, progress: F64) {
  match act {
    :landing(entry) => <Celebration entry={entry} progress={progress}/>
    :sprawling(jump) => <Dust at={project(jump.actual)} progress={progress}/>
    :dropping(jump) => if jump.hit() is some(hit) {
      <Dust at={project(jump.actual).raised(F64(hit.obstacle.kind.height))} progress={progress}/>
    }
    else => {}
  }
}

view Celebration(entry: Entry, progress: F64) {
  at = project(entry.jump.actual)

  <Dust at={at} progress={progress}/>
  if entry.has_star {
    <Confetti at={at} progress={progress} count={16} hue_step={0}/>
  }
  if entry.surface is some(:finish) {
    <Confetti at={at} progress={progress} count={44} hue_step={47}/>
  }
}

view Dust(at: Point, progress: F64) {
  <g fill="#fff" opacity={0.8 * (1.0 - progress)} transform="translate({at.svg()})">
    for degrees in 0..360 by 40 {
      (angle, radius) = (F64(degrees).to_radians(), 20.0 + progress.sqrt() * 55.0)
      <circle cx={angle.cos() * radius} cy={angle.sin() * radius * 0.4} r={10.0 - progress * 6.0}/>
    }
  </g>
}

view Confetti(at: Point, progress: F64, count: Int, hue_step: Int) {
  <g opacity={min(3.0 * (1.0 - progress), 1.0)}>
    for i in 0..count {
      throw = Point { x: (F64(i) * 2.4).sin() * 170.0, y: F64(-170 - i * 53 % 200) }
      place = at + throw * progress.sqrt() + Point { y: 110.0 * progress * progress }
      <path
        d="M0-12L4-4L12 0L4 4L0 12L-4 4L-12 0L-4-4z"
        fill="hsl({46 + i * hue_step} 95% 55%)"
        stroke="#fff"
        transform="translate({place.svg()}) rotate({progress * 200.0})"
      />
    }
  </g>
}
