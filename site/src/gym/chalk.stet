// The marks on the floor that help a player to aim.
import ../game
import ../rules/pair { Jump }
import ../rules/spot { Spot }
import ../words { meters, shortfall }
import ./camera
import ./labels { Area, Frame }
import ./picture { foreshortening, project }

const jumps_shown = 3

// For each of her latest jumps, a line goes from where she meant to land to where she did.
pub view PastJumps() {
  live jumps = game.exam.this_crossing().map(entry => entry.jump)

  for i in max(@jumps.size - jumps_shown, 0)..@jumps.size {
    jump = @jumps.get(i) else continue
    (intended, actual) = (project(jump.intended), project(jump.actual))
    <g class="past {jump.pupil.name}" class.faded={i + 1 < @jumps.size}>
      <path class="miss" d="M{intended.svg()}L{actual.svg()}"/>
      <ellipse class="intended" cx={intended.x} cy={intended.y} rx="11" ry="7"/>
      <ellipse class="actual" cx={actual.x} cy={actual.y} rx="11" ry="7"/>
    </g>
  }
}

// What she has in mind for a jump. It's drawn behind the pupils.
pub view Plan(pointed: Spot) {
  live move = game.exam.foresee(pointed)

  if @move is :leap(entry) {
    <g class={game.exam.pupil().name}>
      <Path jump={entry.jump}/>
      if entry.jump.intended != pointed { <Reach jump={entry.jump}/> }
    </g>
  }
}

// Where she comes down, and what to say if an obstacle stops her.
data Outcome { spot: Spot, is_safe: Bool, warning: Text? = none }

// This has words to be read, so it's drawn in front of everything.
pub view Target(pointed: Spot, shows_landing: Bool) {
  live move = game.exam.foresee(pointed)

  match @move {
    :run(run) => {
      outcome = Outcome { spot: run.to, is_safe: true }
      <Marks target={pointed} label="Run" outcome={if shows_landing { outcome } else { none }}/>
    }
    :leap(entry) => {
      jump = entry.jump
      verb = if jump.intended == pointed { "Jump" } else { "Flat out:" }
      warning = jump.hit().map(shortfall)
      outcome = Outcome { spot: jump.actual, is_safe: entry.surface is not none, warning }
      <Marks
        target={jump.intended}
        label="{verb} {meters(jump.intended_length())}"
        outcome={if shows_landing { outcome } else { none }}
      />
    }
  }
}

view Marks(target: Spot, label: Str, outcome: Outcome?) {
  live frame = Frame { left: camera.left, width: camera.width }
  live mark = outcome.map(foreseen => project(foreseen.spot))
  live warning: Area? = if @mark is some(at) and outcome?.warning is some(text) {
    @frame.place_warning(text, at)
  } else {
    none
  }

  <g class={game.exam.pupil().name}>
    if outcome is some(foreseen) {
      <Forecast spot={foreseen.spot} is_safe={foreseen.is_safe}/>
    }
    <Reticle
      spot={target}
      label={label}
      area={@frame.place_label(label, project(target), @mark, @warning)}
    />
    if @warning is some(area) {
      <text class="warning" x={area.baseline().x} y={area.baseline().y}>
        {outcome?.warning else ""}
      </text>
    }
  </g>
}

// The arc that she has in mind.
view Path(jump: Jump) {
  (from, to) = (project(jump.takeoff), project(jump.intended))
  peak = ((from + to) / 2.0).raised(F64(jump.intended_length()) * 0.5)

  <path class="arc" d="M{from.svg()}Q{peak.svg()} {to.svg()}"/>
}

// As far as she believes she can go.
view Reach(jump: Jump) {
  (center, radius) = (project(jump.takeoff), F64(jump.intended_length()))

  <ellipse class="reach" cx={center.x} cy={center.y} rx={radius} ry={radius * foreshortening}/>
}

view Reticle(spot: Spot, label: Str, area: Area) {
  offset = area.baseline() - project(spot)

  <g class="reticle" transform="translate({project(spot).svg()})">
    <ellipse class="halo" rx="22" ry="13"/>
    <ellipse rx="22" ry="13"/>
    <circle r="1.5"/>
    <text x={offset.x} y={offset.y}>{label}</text>
  </g>
}

view Forecast(spot: Spot, is_safe: Bool) {
  <g class="forecast" transform="translate({project(spot).svg()})">
    <ellipse rx="24" ry="15" fill={if is_safe { "#1f7a37" } else { "#2d2438" }}/>
    <text y="7">
      if is_safe { "✓" } else { "✕" }
    </text>
  </g>
}
