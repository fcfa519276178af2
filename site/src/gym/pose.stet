// How the pupils hold themselves. A mannerism is a habit, so it's chosen by the mind and not by the
// body.
import ../rules/pair { Pupil }
import ./picture { Point }

// Each angle is in degrees from straight down, and a positive one swings forward.
pub data Limb { upper: F64, lower: F64 }
pub Limb is vector

pub data Pose { lean: F64, near_leg: Limb, far_leg: Limb, near_arm: Limb, far_arm: Limb }
pub Pose is vector

pub type Mood = calm | glad | alarmed | dazed

// All that it takes to draw someone at one moment. `lift` is her height above `ground`.
pub data Stance {
  ground: Point,
  pose: Pose,
  lift: F64 = 0.0,
  spin: F64 = 0.0,
  faces_back: Bool = false,
  mood: Mood = :calm,
}

fn pose(lean: F64, legs: [F64; 4], arms: [F64; 4]) -> Pose {
  Pose {
    lean,
    near_leg: Limb { upper: legs[0], lower: legs[1] },
    far_leg: Limb { upper: legs[2], lower: legs[3] },
    near_arm: Limb { upper: arms[0], lower: arms[1] },
    far_arm: Limb { upper: arms[2], lower: arms[3] },
  }
}

pub const crouch: Pose = pose(42, [72, -38, 80, -28], [-65, -45, -50, -30])
pub const sprawl: Pose = pose(-28, [96, 88, 135, 55], [-48, -28, 60, 160])

pub table ready(pupil: Pupil) -> Pose {
  :pip   => pose(-3, [-3, -3, 17, 17], [-62, -76, 64, 80])
  :greta => pose(18, [14, -30, 44, -4], [8, 78, 42, 104])
}

// The gymnast tucks for a somersault, and the goalkeeper dives for a ball.
pub table airborne(pupil: Pupil) -> Pose {
  :pip   => pose(28, [125, -10, 135, 5], [35, 85, 45, 95])
  :greta => pose(5, [-8, -20, 30, -50], [140, 160, 160, 172])
}

// In this pose, each body is drawn as tall as the rules say that it is.
pub table upright(pupil: Pupil) -> Pose {
  :pip   => pose(0, [20, 20, -20, -20], [-95, -100, 95, 100])
  :greta => pose(0, [20, 20, -45, -80], [70, 100, 85, 115])
}

pub table triumph(pupil: Pupil) -> Pose {
  :pip   => pose(-7, [0, 0, 4, 4], [-138, -146, 140, 148])
  :greta => pose(-3, [-14, -14, 22, 8], [-55, 25, 112, 178])
}

pub fn running(cycle: F64) -> Pose {
  swing = cycle.sin() * 42.0
  pose(
    12,
    [10.0 + swing, swing - 30.0, 10.0 - swing, -30.0 - swing],
    [-swing, 80.0 - swing, swing, 80.0 + swing],
  )
}

// She windmills her arms to keep her balance.
pub fn teetering(cycle: F64) -> Pose {
  sway = cycle.sin() * 45.0
  pose(
    20.0 + sway / 4.0,
    [0, 0, -45, -75],
    [sway - 100.0, sway - 130.0, 100.0 + sway, 130.0 + sway],
  )
}

pub fn Pose.toward(self, other: Pose, share: F64) -> Pose {
  self + (other - self) * share.clamp(0.0, 1.0)
}
