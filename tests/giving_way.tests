// Walks whose body may slow down and lean.
import footfalls {
  CannotStand, Creature, Leeway, LeewayProblem, Motion, Vec2, walk, walk_with_leeway,
}
import vectors { vec3 }

import ./zoo { level, quadruped, robot, robot_at }

const roomy = Leeway { longest_delay: 20s, greatest_lean: 0.06 }

fn along_x(speed: F64, duration: Duration) -> Motion {
  Motion.rigid(duration, seconds => robot_at(speed * seconds))
}

test "a walk that needs no leeway uses none" {
  plan = walk_with_leeway(robot(), along_x(0.1, 20s), level, roomy)
  plain = walk(robot(), along_x(0.1, 20s), level)
  expect plan.footfalls() == plain.footfalls() and plan.footfalls().size == 98
  expect plan.gaits == plain.gaits and plan.gaits.map(gait => gait.kind) == [:wave]
  expect plan.halt is none and plan.stop_time() == 20s
  for count in 0..=2000 {
    time = 10ms * count
    expect plan.moment_at(time) == time.float_seconds() and plan.lean_at(time) == Vec2.zero()
  }
}

fn refusal_of(leeway: Leeway) -> LeewayProblem? {
  _ = walk_with_leeway(robot(), along_x(0.1, 1s), level, leeway) catch LeewayProblem(problem) {
    return problem
  }

  none
}

test "a setting that makes no sense is refused by name, even if it isn't needed" {
  bad = each(-0.01, F64.infinity(), -F64.infinity(), 0.0 / 0.0)
  expect refusal_of(Leeway { longest_delay: -1us }) == :bad_longest_delay
  expect refusal_of(Leeway { easing_time: -1us }) == :bad_easing_time
  expect refusal_of(Leeway { greatest_lean: bad }) == :bad_greatest_lean
  expect refusal_of(Leeway { lean_speed: bad }) == :bad_lean_speed
  expect refusal_of(Leeway { lean_speed: 0.0 }) == :bad_lean_speed
  expect refusal_of(Leeway { easing_time: 0s }) is none
}

test "a creature can't lean to stand at the start" {
  tipping = Creature { ..quadruped(), center_of_mass: vec3(0.11, 0.0, 0.0) }
  expect walk_with_leeway(tipping, along_x(0.1, 1s), level, roomy) fails CannotStand(:unsupported)
}
