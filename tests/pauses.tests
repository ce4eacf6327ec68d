// Motions that hold still for a while, in walks that give way.
import footfalls { Creature, Ground, Walk }

import ./audit_leeway { audited_with_leeway }
import ./giving_way { cliff, ditch, roomy, wary_quadruped }
import ./zoo { level, robot, robot_at }

// The body goes at 0.1 m/s for `length` in all, and holds still for a minute from `start`.
fn paused(creature: Creature, length: Duration, start: F64, ground: Ground) -> Walk {
  audited_with_leeway(creature, length + 1m, (seconds, _) => {
    robot_at(0.1 * (min(seconds, start) + max(seconds - start - 60.0, 0.0)))
  }, ground, roomy)
}

// Expects no foot to lift, and the body not to move, while the moment is in this range.
fn expect_still(plan: Walk, from: F64, until: F64) {
  expect not plan.footfalls().any(step => from <= plan.moment_at(step.lift) <= until)
  poses = List
    .filled_by(plan.stop_time() / 10ms, count => 10ms * count)
    .filter(time => from <= plan.moment_at(time) <= until)
    .map(time => plan.pose_at(0, time))

  expect not poses.is_empty() and poses.all(pose => pose == poses[0])
}

test "a hexapod stands still in a pause before a cliff" {
  set_time_limit(120s)
  plan = paused(robot(), 20s, 14.0, cliff)
  expect_still(plan, 19.0, 69.0)
  expect plan.halt is some(halt) and 1.488 <= halt.distance <= 1.56
}

test "a quadruped stands still in a pause at a ditch, and then crosses it" {
  set_time_limit(120s)
  start = each(6.0, 6.1, 6.2, 8.0)
  plan = paused(wary_quadruped(), 16s, start, ditch)
  expect_still(plan, start + 5.0, start + 55.0)
  expect plan.halt is none
}

test "a quadruped doesn't stir until it's about to set off" {
  plan = paused(wary_quadruped(), 10s, 0.0, level)
  expect_still(plan, 0.0, 55.0)
  expect plan.halt is none
}
