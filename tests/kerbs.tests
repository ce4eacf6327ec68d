import footfalls { Creature, Ground, Vec2, walk }

import ./audits/walk_audit { audited, graze }
import ./fixtures/hazards { Hazard, corner_of, height_of }
import ./fixtures/ranges { Height }
import ./fixtures/stroll { Stroll, creature_of, pose_on }
import ./fixtures/zoo { level, robot, robot_at, robot_motion }

fn kerb_up(edge: F64, point: Vec2) -> F64? {
  if point.x < edge { 0.0 } else { 0.04 }
}

fn kerb_down(edge: F64, point: Vec2) -> F64? {
  if point.x <= edge { 0.04 } else { 0.0 }
}

// Walks the robot for 12 s, and looks at each foot every 0.1 ms.
fn expect_clean_crossing(ground: Ground) {
  plan = audited(robot(), 12s, (seconds, _) => robot_at(0.1 * seconds), ground)
  expect plan.halt is none
  for leg in 0..6 {
    for count in 0..=122_000 {
      foot = plan.foot_at(leg, 100us * count)
      expect ground(foot.xy()) is some(top) and foot.z >= top
    }
  }
}

test "a foot clears the edge of a kerb on the way down" {
  expect_clean_crossing(point => kerb_down(0.488, point))
}

test "a foot clears the edge of a kerb on the way up" {
  edge = each(0.8, 0.503)
  expect_clean_crossing(point => kerb_up(edge, point))
}

// It rises 0.3 for each 1 along x, and then drops by 0.03.
fn ramp_and_drop(edge: F64, point: Vec2) -> F64? {
  if edge - 0.1 <= point.x < edge { 0.03 - 0.3 * (edge - point.x) } else { 0.0 }
}

test "a foot clears the top of a ramp that ends in a drop" {
  set_time_limit(120s)
  creature = Creature { ..robot(), step_height: each(0.0, none) }
  for place in 0..40 {
    ground = ramp_and_drop(0.3 + 0.003 * F64(place), _)
    plan = audited(creature, 4s, (seconds, _) => robot_at(0.1 * seconds), ground)
    expect plan.halt is none
  }
}

test "the robot crosses any kerb, stairs, block or ramp, and never touches it" (
  hazard: Hazard,
  step_height: Height?,
) {
  set_time_limit(120s)
  creature = Creature { ..robot(), step_height: step_height.map(height => 0.004 * F64(height - 1)) }
  motion = robot_motion(0.1, 3s)
  corner = corner_of(hazard, walk(creature, motion, level).footfalls())
  plan = audited(
    creature,
    4s,
    (seconds, _) => robot_at(0.1 * seconds),
    point => height_of(hazard, corner, point),
  )

  expect plan.halt is none
  for step in plan.footfalls() {
    is_sloping = hazard.shape is :ramp | :jetty | :ridge | :wedge
    slack = if is_sloping { graze * (step.to - step.from).length() } else { 0.0 }
    for count in 0..=2000 {
      foot = step.position_at(step.lift + 100us * count)
      if height_of(hazard, corner, foot.xy()) is some(top) { expect foot.z >= top - slack }
    }
  }
}

test "any creature crosses them too, at any speed and in any direction" (
  hazard: Hazard,
  stroll: Stroll,
) {
  set_time_limit(120s)
  creature = creature_of(stroll)
  on_level = audited(creature, 2s, (seconds, segment) => pose_on(stroll, seconds, segment), level)
  corner = corner_of(hazard, on_level.footfalls())
  plan = audited(
    creature,
    3s,
    (seconds, segment) => pose_on(stroll, seconds, segment),
    point => height_of(hazard, corner, point),
  )

  expect plan.halt is none
}
