// The marks on the floor that help a player to aim.
import ../game
import ../rules/obstacle { Hit }
import ../rules/pair { Jump }
import ../rules/spot { Spot }
import ../words { meters, shortfall }
import ./picture { foreshortening, project }

const jumps_shown = 3

// For each of her latest jumps, a line goes from where she meant to land to where she did.
pub view PastJumps() {
  live jumps = game.exam.this_crossing().map(entry => entry.jump)

  for i in max(@jumps.size - jumps_shown, 0)..@jumps.size {
    jump = @jumps.get(i) else continue
    (intended, actual) = (project(jump.intended), project(jump.actual))
    <g class="past {jump.pupil.name}" class.faded={i + 1 < @jumps.size}>
      <path class="miss" d="M{intended.svg()}L{actual.svg()}"/>
      <ellipse class="intended" cx={intended.x} cy={intended.y} rx="11" ry="7"/>
      <ellipse class="actual" cx={actual.x} cy={actual.y} rx="11" ry="7"/>
    </g>
  }
}

pub view Target(pointed: Spot, shows_landing: Bool) {
  live move = game.exam.foresee(pointed)

  <g class={game.exam.pupil().name}>
    match @move {
      :run(run) => {
        if shows_landing { <Forecast spot={run.to} is_safe={true}/> }
        <Reticle spot={pointed} label="Run"/>
      }
      :leap(entry) => {
        <Path jump={entry.jump}/>
        if entry.jump.intended != pointed { <Reach jump={entry.jump}/> }
        if shows_landing {
          <Forecast spot={entry.jump.actual} is_safe={entry.surface is not none}/>
          if entry.jump.hit is some(hit) { <Warning spot={entry.jump.actual} hit={hit}/> }
        }
        verb = if entry.jump.intended == pointed { "Jump" } else { "Flat out:" }
        <Reticle spot={entry.jump.intended} label="{verb} {meters(entry.jump.intended_length())}"/>
      }
    }
  </g>
}

// The arc that she has in mind.
view Path(jump: Jump) {
  (from, to) = (project(jump.takeoff), project(jump.intended))
  peak = ((from + to) / 2.0).raised(F64(jump.intended_length()) * 0.5)

  <path class="arc" d="M{from.svg()}Q{peak.svg()} {to.svg()}"/>
}

// As far as she believes she can go.
view Reach(jump: Jump) {
  (center, radius) = (project(jump.takeoff), F64(jump.intended_length()))

  <ellipse class="reach" cx={center.x} cy={center.y} rx={radius} ry={radius * foreshortening}/>
}

view Reticle(spot: Spot, label: Str) {
  <g class="reticle" transform="translate({project(spot).svg()})">
    <ellipse class="halo" rx="22" ry="13"/>
    <ellipse rx="22" ry="13"/>
    <circle r="1.5"/>
    <text y="38">{label}</text>
  </g>
}

view Forecast(spot: Spot, is_safe: Bool) {
  <g class="forecast" transform="translate({project(spot).svg()})">
    <ellipse rx="24" ry="15" fill={if is_safe { "#1f7a37" } else { "#2d2438" }}/>
    <text y="7">
      if is_safe { "✓" } else { "✕" }
    </text>
  </g>
}

view Warning(spot: Spot, hit: Hit) {
  at = project(spot).raised(24.0)

  <text class="warning" x={at.x} y={at.y}>{shortfall(hit)}</text>
}
