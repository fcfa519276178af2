// How a move is acted out. The rules have already decided it, and nothing here can change that.
import math { pi }
import ../rules/exam { Entry, Move, Run }
import ../rules/obstacle { Obstacle }
import ../rules/pair { Jump, Pupil }
import ../rules/spot { Spot }
import ./picture { Point, project }
import ./pose { Stance, airborne, crouch, ready, sprawl, triumph, upright }
import ./quips { surprising_miss }

pub type Act =
  | resting
  | stepping_up
  | running(Run)
  | teetering(Run)
  | crouching(Jump)
  | flying(Jump)
  | soaring(Jump)
  | dropping(Jump)
  | landing(Entry)
  | sprawling(Jump)
  | returning(run: Run, hurdles: List<Obstacle>)
  | swapping

// What's seen before a move takes effect.
pub fn leading_to(move: Move, obstacles: [Obstacle]) -> List<Act> {
  match move {
    :run(run) => [:running(run)]
    :leap(entry) => [Act.crouching(entry.jump)] + flight(entry.jump, obstacles)
  }
}

fn flight(jump: Jump, obstacles: [Obstacle]) -> List<Act> {
  if not obstacles.any(obstacle => obstacle.is_reached(jump.takeoff, jump.actual)) {
    return [:flying(jump)]
  }

  if is_stopped_in_the_air(jump) { [:soaring(jump), :dropping(jump)] } else { [:soaring(jump)] }
}

// As she soars, her height goes by how far along the gym she is. A wall at either end cuts that
// short, and leaves her with a way to drop. The back wall and the near side only turn her aside, so
// she still flies her whole arc down to the floor.
fn is_stopped_in_the_air(jump: Jump) -> Bool {
  match jump.stop {
    some(:obstacle(_)) => true
    some(:wall) => share_flown(jump) < 1.0
    none => false
  }
}

// What's seen afterward.
pub fn following(move: Move, obstacles: [Obstacle]) -> List<Act> {
  match move {
    :run(run) => if run.is_cut_short { [:teetering(run)] } else { [] }
    :leap(entry) if entry.surface is none => {
      way_back = Run { from: entry.jump.actual, to: entry.jump.takeoff, is_cut_short: false }
      hurdles = obstacles.filter(obstacle => {
        obstacle.kind == :hurdle and obstacle.is_reached(way_back.from, way_back.to)
      })

      [:sprawling(entry.jump), :returning(way_back, hurdles)]
    }
    :leap(entry) if entry.surface is some(:charged) => [:swapping]
    :leap(entry) => [:landing(entry)]
  }
}

pub fn Act.milliseconds(self) -> F64 {
  match self {
    :resting => 0.0
    :running(run) | :returning(run, _) => 160.0 + F64(run.from.way_to(run.to).length()) * 1.4
    :crouching(_) => 170.0
    :flying(jump) => 450.0 + length_of(jump) * 0.8
    :soaring(jump) => (450.0 + F64(jump.unhindered_length()) * 0.8) * max(share_flown(jump), 0.3)
    :dropping(_) => 400.0
    :stepping_up | :teetering(_) | :landing(_) | :sprawling(_) => 750.0
    :swapping => 1400.0
  }
}

// The runner's stance when `progress`, from 0 to 1, of the act has gone by.
pub fn Act.stance(self, progress: F64, pupil: Pupil, place: Spot) -> Stance {
  still = Stance { ground: project(place), pose: ready(pupil) }
  match self {
    :resting => still
    :stepping_up => Stance {
      ..still,
      pose: still.pose.toward(triumph(pupil), arch(progress) * 2.0),
    }
    :running(run) => Stance {
      ground: between(run.from, run.to, progress),
      pose: pose.running(progress * @milliseconds() / 45.0),
      faces_back: run.to.x < run.from.x,
    }
    :returning(run, hurdles) => Stance {
      ..Act.running(run).stance(progress, pupil, place),
      lift: hurdles.sum(hurdle => hop_over(hurdle, run, progress)),
    }
    :teetering(run) => Stance {
      ..still,
      pose: still.pose.toward(pose.teetering(progress * 14.0), arch(progress) * 2.0),
      faces_back: run.to.x < run.from.x,
      mood: :alarmed,
    }
    :crouching(jump) => Stance {
      ..still,
      pose: still.pose.toward(crouch, progress),
      faces_back: is_backward(jump),
    }
    :flying(jump) => in_flight(jump, progress)
    :soaring(jump) => past_obstacles(jump, progress)
    :dropping(jump) => on_dropping(jump, progress)
    :landing(entry) => on_landing(entry.jump, progress)
    :sprawling(jump) => on_falling(jump, progress)
    :swapping => Stance {
      ..still,
      pose: still.pose.toward(pose.teetering(progress * 40.0), arch(progress) * 3.0),
      lift: arch(progress) * 26.0,
      mood: :alarmed,
    }
  }
}

// Pip turns a somersault and Greta dives, whichever body they're in.
fn in_flight(jump: Jump, progress: F64) -> Stance {
  Stance {
    ground: between(jump.takeoff, jump.actual, progress),
    pose: crouch.toward(airborne(jump.pupil), arch(progress) * 1.8),
    lift: arch(progress) * (30.0 + length_of(jump) * 0.28),
    spin: match jump.pupil {
      :pip => eased(progress) * 360.0
      :greta => arch(progress) * 72.0
    },
    faces_back: is_backward(jump),
    mood: if jump.miss() > surprising_miss { :alarmed } else { :glad },
  }
}

// Where there's an obstacle to get past, she stays upright and flies at just the height that the
// rules give her, so that her feet and her head can be seen to clear it or not.
fn past_obstacles(jump: Jump, progress: F64) -> Stance {
  lift = arch(progress * share_flown(jump)) * F64(jump.unhindered_length()) / 4.0
  Stance {
    ..in_flight(jump, progress),
    pose: crouch.toward(upright(jump.pupil), lift / 30.0),
    lift,
    spin: 0.0,
  }
}

// How much of her flight she makes before something stops her.
fn share_flown(jump: Jump) -> F64 {
  F64(jump.actual.x - jump.takeoff.x) / F64(jump.unhindered.x - jump.takeoff.x)
}

// She hangs there for a moment, so that the hit can be seen.
fn on_dropping(jump: Jump, progress: F64) -> Stance {
  stopped = past_obstacles(jump, 1.0)
  fallen = progress * progress * progress
  Stance {
    ..stopped,
    pose: stopped.pose.toward(crouch, fallen),
    lift: stopped.lift * (1.0 - fallen),
    mood: :dazed,
  }
}

// On her way back from a fall, she hops any hurdle that she had cleared.
fn hop_over(hurdle: Obstacle, run: Run, progress: F64) -> F64 {
  room = F64(min(70, min(hurdle.distance_from(run.from), hurdle.distance_from(run.to))))
  off = (between(run.from, run.to, progress).x - F64(hurdle.x)) / room
  max(1.0 - off * off, 0.0) * F64(hurdle.kind.height + 5)
}

// She absorbs the landing, celebrates it, and gets ready again.
fn on_landing(jump: Jump, progress: F64) -> Stance {
  rising = crouch.toward(triumph(jump.pupil), progress * 4.0)
  Stance {
    ground: project(jump.actual),
    pose: rising.toward(ready(jump.pupil), progress * 4.0 - 3.0),
    faces_back: is_backward(jump),
    mood: :glad,
  }
}

fn on_falling(jump: Jump, progress: F64) -> Stance {
  Stance {
    ground: project(jump.actual),
    pose: crouch.toward(sprawl, progress * 6.0),
    lift: arch(min(progress * 3.0, 1.0)) * 18.0,
    faces_back: is_backward(jump),
    mood: :dazed,
  }
}

fn length_of(jump: Jump) -> F64 { F64(jump.takeoff.way_to(jump.actual).length()) }

fn is_backward(jump: Jump) -> Bool { jump.actual.x < jump.takeoff.x }

fn between(from: Spot, to: Spot, share: F64) -> Point {
  project(from) + (project(to) - project(from)) * share
}

// This rises from 0 to 1 and falls again, as a thrown ball does.
pub fn arch(progress: F64) -> F64 { 4.0 * progress * (1.0 - progress) }

pub fn eased(progress: F64) -> F64 { (1.0 - (progress * pi).cos()) / 2.0 }
