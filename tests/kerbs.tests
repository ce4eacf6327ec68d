import footfalls { Creature, Footfall, Ground, Leg, Pose, Vec2, walk }
import math { tau }
import vectors { vec2, vec3 }

import ./audit { audited, graze }
import ./fixtures/zoo {
  biped, centipede, eased, level, quadruped, robot, robot_at, robot_leg, robot_motion, with_legs_at,
}

fn kerb_up(edge: F64, point: Vec2) -> F64? {
  if point.x < edge { 0.0 } else { 0.04 }
}

fn kerb_down(edge: F64, point: Vec2) -> F64? {
  if point.x <= edge { 0.04 } else { 0.0 }
}

// Walks the robot for 12 s, and looks at each foot every 0.1 ms.
fn expect_clean_crossing(ground: Ground) {
  plan = audited(robot(), 12s, (seconds, _) => robot_at(0.1 * seconds), ground)
  expect plan.halt is none
  for leg in 0..6 {
    for count in 0..=122_000 {
      foot = plan.foot_at(leg, 100us * count)
      expect ground(foot.xy()) is some(top) and foot.z >= top
    }
  }
}

test "a foot clears the edge of a kerb on the way down" {
  expect_clean_crossing(point => kerb_down(0.488, point))
}

test "a foot clears the edge of a kerb on the way up" {
  edge = each(0.8, 0.503)
  expect_clean_crossing(point => kerb_up(edge, point))
}

// It rises 0.3 for each 1 along x, and then drops by 0.03.
fn ramp_and_drop(edge: F64, point: Vec2) -> F64? {
  if edge - 0.1 <= point.x < edge { 0.03 - 0.3 * (edge - point.x) } else { 0.0 }
}

test "a foot clears the top of a ramp that ends in a drop" {
  set_time_limit(120s)
  creature = Creature { ..robot(), step_height: each(0.0, none) }
  for place in 0..40 {
    ground = ramp_and_drop(0.3 + 0.003 * F64(place), _)
    plan = audited(creature, 4s, (seconds, _) => robot_at(0.1 * seconds), ground)
    expect plan.halt is none
  }
}

// A block is a square, with sides of a quarter of a stride or of a whole one. A ramp ends in a
// drop, a jetty is a ramp that ends in a ditch, and a wedge is a block that slopes up to its
// corner.
pub type Shape = kerb | stairs | small_block | large_block | ramp | jetty | ridge | wedge
pub type Tenths = Int where 1 <= it <= 10
pub type Turn = Int where 0 <= it < 24
pub type Share = Int where 0 <= it <= 100
pub type Height = Int where 1 <= it <= 8
pub type Digits = Int where 2 <= it <= 12

// Something in the way, laid where it's hardest to miss. Its edge or corner is on a step that
// the walker takes over level ground, at `share` of the swing, or else `nudge` digits to one side.
// If it's sunken, the rest of the ground is raised instead.
pub data Hazard {
  shape: Shape,
  height: Height,
  slope: Tenths,
  is_sunken: Bool,
  turn: Turn,
  step: u8,
  share: Share,
  nudge: (Turn, Digits)?,
}

pub fn direction(turn: Turn) -> Vec2 {
  vec2((tau * F64(turn) / 24).cos(), (tau * F64(turn) / 24).sin())
}

pub fn corner_of(hazard: Hazard, steps: [Footfall]) -> Vec2 {
  spot = steps[Int(hazard.step) % steps.size].arc(F64(hazard.share) / 100).xy()
  (turn, digits) = hazard.nudge else return spot
  spot + direction(turn) * F64(10).powi(-digits)
}

pub fn height_of(hazard: Hazard, corner: Vec2, point: Vec2) -> F64? {
  x = (point - corner).dot(direction(hazard.turn))
  y = (point - corner).dot(direction(hazard.turn).perpendicular())
  top = 0.005 * F64(hazard.height)
  run = max(top / (0.1 * F64(hazard.slope)), 0.015)  // A shorter slope would be a sliver.
  share = match hazard.shape {
    :kerb => if x >= 0.0 { 1.0 } else { 0.0 }
    :stairs => F64([0.0, 0.03, 0.06].count(riser => x >= riser)) / 3
    :small_block => if 0.0 <= x <= 0.025 and 0.0 <= y <= 0.025 { 1.0 } else { 0.0 }
    :large_block => if 0.0 <= x <= 0.1 and 0.0 <= y <= 0.1 { 1.0 } else { 0.0 }
    :jetty if -0.02 < x < 0.0 => return none
    :ramp | :jetty => if x >= 0.0 { max(1.0 - x / run, 0.0) } else { 0.0 }
    :ridge => max(1.0 - x.abs() / run, 0.0)
    :wedge if min(x, y) >= 0.0 and max(x, y) <= run / 1.4 => 1.0 - (0.6 * x + 0.8 * y) / run
    :wedge => 0.0
  }

  top * if hazard.is_sunken { 1.0 - share } else { share }
}

test "the robot crosses any kerb, stairs, block or ramp, and never touches it" (
  hazard: Hazard,
  step_height: Height?,
) {
  set_time_limit(120s)
  creature = Creature { ..robot(), step_height: step_height.map(height => 0.004 * F64(height - 1)) }
  motion = robot_motion(0.1, 3s)
  corner = corner_of(hazard, walk(creature, motion, level).footfalls())
  plan = audited(
    creature,
    4s,
    (seconds, _) => robot_at(0.1 * seconds),
    point => height_of(hazard, corner, point),
  )

  expect plan.halt is none
  for step in plan.footfalls() {
    is_sloping = hazard.shape is :ramp | :jetty | :ridge | :wedge
    slack = if is_sloping { graze * (step.to - step.from).length() } else { 0.0 }
    for count in 0..=2000 {
      foot = step.position_at(step.lift + 100us * count)
      if height_of(hazard, corner, foot.xy()) is some(top) { expect foot.z >= top - slack }
    }
  }
}

pub type Species = biped | trotter | hexapod | centipede
pub type Pace = Int where 1 <= it <= 5
pub type Swerve = Int where -2 <= it <= 2

// The body faces along x, and sets off in any direction.
pub data Stroll {
  species: Species,
  step_height: Height?,
  pace: Pace,
  bearing: Turn,
  swerve: Swerve,
}

pub fn creature_of(stroll: Stroll) -> Creature {
  creature = match stroll.species {
    :biped => Creature { ..with_legs_at([0.0]), support: :feet_down(1) }
    :trotter => Creature { ..quadruped(), support: :feet_down(2) }
    :hexapod => robot()
    :centipede => Creature.paired(List.filled_by(5, segment => Leg { ..robot_leg(0.0), segment }))
  }

  Creature {
    ..creature,
    stride: 0.06,
    swing_time: 80ms,
    step_height: stroll.step_height.map(height => 0.004 * F64(height - 1)),
  }
}

pub fn pose_on(stroll: Stroll, seconds: F64, segment: Int) -> Pose {
  spot = direction(stroll.bearing) * (0.08 * F64(stroll.pace) * eased(seconds))
  Pose {
    position: vec3(spot.x - 0.12 * F64(segment), spot.y, 0.1),
    heading: 0.1 * F64(stroll.swerve) * eased(seconds),
  }
}

test "any creature crosses them too, at any speed and in any direction" (
  hazard: Hazard,
  stroll: Stroll,
) {
  set_time_limit(120s)
  creature = creature_of(stroll)
  on_level = audited(creature, 2s, (seconds, segment) => pose_on(stroll, seconds, segment), level)
  corner = corner_of(hazard, on_level.footfalls())
  plan = audited(
    creature,
    3s,
    (seconds, segment) => pose_on(stroll, seconds, segment),
    point => height_of(hazard, corner, point),
  )

  expect plan.halt is none
}
