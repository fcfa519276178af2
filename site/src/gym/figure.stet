// Draws a body in a stance. Its parts are drawn around the hip, facing the finish.
import ../rules/legs { Body }
import ../rules/pair { Pupil }
import ./picture { Point }
import ./pose { Limb, Mood, Stance }

// `leg` and `arm` are the length of each of a limb's two bones.
data Build { leg: F64, arm: F64, torso: F64 }

table build_of(body: Body) -> Build {
  :tiny  => Build { leg: 23.0, arm: 19.0, torso: 36.0 }
  :lanky => Build { leg: 51.0, arm: 34.0, torso: 56.0 }
}

const neck_to_eyes = 22.0

fn bone(degrees: F64, length: F64) -> Point {
  Point { x: degrees.to_radians().sin(), y: degrees.to_radians().cos() } * length
}

// Where the middle and the end of a limb are, from its root.
fn joints(limb: Limb, length: F64) -> (Point, Point) {
  middle = bone(limb.upper, length)
  (middle, middle + bone(limb.lower, length))
}

// The hip is just high enough for the lower foot to touch the ground.
fn hip_of(body: Body, stance: Stance) -> Point {
  leg = build_of(body).leg
  drop = max(joints(stance.pose.near_leg, leg).1.y, joints(stance.pose.far_leg, leg).1.y)
  stance.ground.raised(max(drop, 6.0) + 5.0 + stance.lift)
}

// Roughly where her head is. It leaves out any spin, so that a label there stays steady.
pub fn head_of(body: Body, stance: Stance) -> Point {
  hip_of(body, stance).raised(build_of(body).torso + neck_to_eyes)
}

pub view Figure(body: Body, pupil: Pupil, stance: Stance) {
  live build = build_of(body)
  live shoulder = bone(180.0 - stance.pose.lean, @build.torso - 7.0)
  live turn = "scale({if stance.faces_back { -1 } else { 1 }} 1) rotate({stance.spin})"

  <g class="figure {body.name} {pupil.name}">
    <ellipse class="shadow" cx={stance.ground.x} cy={stance.ground.y} rx="32" ry="10"/>
    <g transform="translate({hip_of(body, stance).svg()}) {@turn}">
      <Arm limb={stance.pose.far_arm} shoulder={@shoulder} body={body} is_far={true}/>
      <Leg limb={stance.pose.far_leg} body={body} is_far={true}/>
      <Leg limb={stance.pose.near_leg} body={body} is_far={false}/>
      <g transform="rotate({stance.pose.lean})">
        <Torso body={body}/>
        <g transform="translate(1 {-@build.torso - neck_to_eyes}) rotate({stance.pose.lean / -2.0})">
          <Head body={body} mood={stance.mood}/>
        </g>
      </g>
      <Arm limb={stance.pose.near_arm} shoulder={@shoulder} body={body} is_far={false}/>
    </g>
  </g>
}

view Leg(limb: Limb, body: Body, is_far: Bool) {
  <g class.far={is_far}>
    (knee, foot) = joints(limb, build_of(body).leg)
    <path class="leg" d="M0 0L{knee.svg()}L{foot.svg()}"/>
    if body == :lanky {
      <path class="shorts" d="M0 0L{(knee * 0.42).svg()}"/>
      <path class="sock" d="M{(knee * 0.65 + foot * 0.35).svg()}L{foot.svg()}"/>
    }
    <path class="shoe" d="M{foot.svg()}l{bone(90.0 + limb.lower / 2.0, 11.0).svg()}"/>
  </g>
}

view Arm(limb: Limb, shoulder: Point, body: Body, is_far: Bool) {
  <g class.far={is_far} transform="translate({shoulder.svg()})">
    (elbow, hand) = joints(limb, build_of(body).arm)
    <path class="sleeve" d="M0 0L{elbow.svg()}L{hand.svg()}"/>
    <circle class="hand" cx={hand.x} cy={hand.y} r={if body == :lanky { 9.5 } else { 4.5 }}/>
  </g>
}

view Torso(body: Body) {
  <path class="leg" d="M0 -10V{-build_of(body).torso - 8.0}"/>
  <path class="torso" d="M0 -7V{10.0 - build_of(body).torso}"/>
  match body {
    :tiny => <path d="M-11-8L11-24M-8-2L11-16" stroke="#fff" stroke-width="2.5"/>
    :lanky => <path d="M-12-16h24M-12-26h24" stroke="#33304a" stroke-width="4"/>
  }
}

pub view Head(body: Body, mood: Mood) {
  <g class={body.name}>
    match body {
      :tiny => <circle class="hair" cx="-9" cy="-24" r="10"/>
      :lanky => <path class="hair" d="M-14-16q-26-6-22 18q2 14-6 22q26-4 24-30z"/>
    }
    <circle class="face" r="20"/>
    <path class="hair" d="M20-7A21.5 21.5 0 1 0-17 13Q-6 6-5-8Q8-6 12-13z"/>
    <circle cx="0" cy="8" r="3.5" fill="#f0605066"/>
    <Expression mood={mood}/>
  </g>
}

view Expression(mood: Mood) {
  match mood {
    :calm => <path class="features" d="M4-1v3M14-1v3M6 10q4 3 8-1"/>
    :glad => <path class="features" d="M1 1q3-5 6 0M11 1q3-5 6 0M5 9q5 8 10-1z"/>
    :dazed => <path class="features" d="M1-2l5 5m0-5l-5 5M11-2l5 5m0-5l-5 5M5 12q2-3 4 0t5-1"/>
    :alarmed => {
      <path d="M4-1v2M14-1v2" stroke="#fff" stroke-width="9" stroke-linecap="round"/>
      <path class="features" d="M5 0v1M15 0v1M9 9a2 3 0 1 0 0.1 0"/>
    }
  }
}

// A mind's name, which floats over whichever body she's in.
pub view NameTag(pupil: Pupil, at: Point) {
  <g class="tag {pupil.name}" transform="translate({at.svg()})">
    <path d="M-22-13h44a13 13 0 0 1 0 26H6l-6 7l-6-7h-16a13 13 0 0 1 0-26z"/>
    <text y="6">{pupil.title}</text>
  </g>
}
