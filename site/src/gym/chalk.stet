// The marks on the floor that help a player to aim.
import ../game
import ../rules/pair { Jump }
import ./aim
import ./camera
import ./labels { Label, Viewport }
import ./picture { Point, foreshortening, project }
import ./preview { Forecast }

const jumps_shown = 3

// For each of her latest jumps, a line goes from where she meant to land to where she did.
pub view PastJumps() {
  live jumps = game.exam.this_crossing().map(entry => entry.jump)

  for i in max(@jumps.size - jumps_shown, 0)..@jumps.size {
    jump = @jumps.get(i) else continue
    (intended, actual) = (project(jump.intended), project(jump.actual))
    <g class="past {jump.pupil.name}" class.faded={i + 1 < @jumps.size}>
      <path class="miss" d="M{intended.svg()}L{actual.svg()}"/>
      <ellipse class="intended" cx={intended.x} cy={intended.y} rx="11" ry="7"/>
      <ellipse class="actual" cx={actual.x} cy={actual.y} rx="11" ry="7"/>
    </g>
  }
}

// What she has in mind for a jump. It's drawn behind the pupils.
pub view Plan() {
  if aim.preview is some(preview) and preview.jump is some(jump) {
    <g class={game.exam.pupil().name}>
      <Path jump={jump}/>
      if preview.is_flat_out { <Reach jump={jump}/> }
    </g>
  }
}

// This has words to be read, so it's drawn in front of everything.
pub view Target() {
  if aim.preview is some(preview) {
    labels = Viewport { left: camera.left, width: camera.width }.place_labels(preview)
    <g class={game.exam.pupil().name}>
      if preview.forecast is some(forecast) { <ForecastMark forecast={forecast}/> }
      <Reticle at={preview.target} label={labels.target}/>
      if labels.warning is some(warning) {
        <text class="warning" x={warning.baseline().x} y={warning.baseline().y}>
          {warning.text}
        </text>
      }
    </g>
  }
}

// The arc that she has in mind.
view Path(jump: Jump) {
  (from, to) = (project(jump.takeoff), project(jump.intended))
  peak = ((from + to) / 2.0).raised(F64(jump.intended_length()) * 0.5)

  <path class="arc" d="M{from.svg()}Q{peak.svg()} {to.svg()}"/>
}

// As far as she believes she can go.
view Reach(jump: Jump) {
  (center, radius) = (project(jump.takeoff), F64(jump.intended_length()))

  <ellipse class="reach" cx={center.x} cy={center.y} rx={radius} ry={radius * foreshortening}/>
}

view Reticle(at: Point, label: Label) {
  offset = label.baseline() - at

  <g class="reticle" transform="translate({at.svg()})">
    <ellipse class="halo" rx="22" ry="13"/>
    <ellipse rx="22" ry="13"/>
    <circle r="1.5"/>
    <text x={offset.x} y={offset.y}>{label.text}</text>
  </g>
}

view ForecastMark(forecast: Forecast) {
  <g class="forecast" transform="translate({forecast.mark.svg()})">
    <ellipse rx="24" ry="15" fill={if forecast.is_safe { "#1f7a37" } else { "#2d2438" }}/>
    <text y="7">
      if forecast.is_safe { "✓" } else { "✕" }
    </text>
  </g>
}
