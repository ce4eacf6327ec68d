// What a walk says about its body when it doesn't give way.
import footfalls { Motion, Pose, Vec2, walk }
import vectors { vec3 }

import ./fixtures/zoo { cliff, level, robot, robot_at, robot_motion, straight, with_pairs }

test "a body that doesn't give way is on time, in the poses that it was given" {
  motion = Motion.rigid(2s, seconds => Pose { ..robot_at(0.1 * seconds), heading: 0.1 * seconds })
  plan = walk(robot(), motion, level)
  expect plan.stop_time() == 2s
  for count in 0..=200 {
    time = 10ms * count
    seconds = time.float_seconds()
    expect plan.moment_at(time) == seconds and plan.lean_at(time) == Vec2.zero()
    expect plan.pose_at(0, time) == Pose { ..robot_at(0.1 * seconds), heading: 0.1 * seconds }
  }

  expect (plan.moment_at(1004ms) - 1.004).abs() < 1e-12
  expect (plan.pose_at(0, 1004ms).position - vec3(0.1004, 0.0, 0.1)).length() < 1e-12
}

test "the body is in its first pose before the start, and in its last once it stops" {
  plan = walk(with_pairs(3), straight(0.5, 1005ms), level)
  expect plan.stop_time() == 1010ms
  expect plan.moment_at(-1h) == 0.0 and plan.pose_at(0, -1us).position.x == 0.0
  expect plan.moment_at(1010ms) == 1.005 and plan.pose_at(0, 1h).position.x == 0.5025
}

test "a body that halts stays at that moment" {
  motion = robot_motion(0.1, 20s)
  plan = walk(robot(), motion, cliff)
  expect plan.halt?.time == 14.88s and plan.stop_time() == 14.88s
  expect plan.moment_at(20s) == 14.88 and plan.pose_at(0, 20s) == robot_at(0.1 * 14.88)
}
