import footfalls { BadGround, CannotStand, Creature, CreatureProblem, Motion, Pose, Vec2, walk }
import vectors { vec3 }

import ./audits/walk_audit { audited }
import ./fixtures/zoo { biped, eased, heading_east, level, straight, with_pairs }

fn cliff(point: Vec2) -> F64? {
  if point.x <= 3.0 { 0.0 } else { none }
}

test "a walk that gets to the end has no halt" {
  plan = audited(with_pairs(3), 10s, (seconds, _) => heading_east(0.5 * seconds), level)
  expect plan.halt is none and plan.footfalls().size > 40
}

test "a cliff stops the body when its front legs can reach no further" {
  speed = each(0.1, 0.5, 1.0)
  plan = audited(with_pairs(3), 40s, (seconds, _) => heading_east(speed * seconds), cliff)
  halt = plan.halt else panic("it walked on air")
  expect halt.obstacle is :no_foothold(0 | 1)
  expect (halt.distance - speed * halt.time.float_seconds()).abs() < 1e-9

  // The front hips are 0.8 ahead, and can pass a foot by 0.71 if it's in its lane, or 0.87 at most.
  expect 3.0 - 0.8 + 0.6 < halt.distance < 3.0 - 0.8 + 0.87
}

test "a wall that's too high to step on stops the body" {
  plan = audited(
    with_pairs(3),
    10s,
    (seconds, _) => heading_east(0.5 * seconds),
    point => {
      if point.x <= 3.0 { 0.0 } else { 2.0 }
    },
  )

  expect plan.halt?.obstacle is some(:no_foothold(0 | 1))
}

test "a body that rises out of its legs' reach stops" {
  plan = audited(
    with_pairs(3),
    2s,
    (seconds, _) => Pose { position: vec3(0.0, 0.0, 0.5 + seconds) },
    level,
  )
  expect plan.halt is some(halt) and halt.obstacle is :no_foothold(_) and halt.time <= 500ms
}

test "a body that rises slowly as it walks stops when the ground is out of reach" {
  climb = each(0.05, 0.2)
  plan = audited(biped(), 12s, (seconds, _) => {
    Pose { position: vec3(0.2 * seconds, 0.0, 0.5 + climb * seconds) }
  }, level)

  expect plan.halt is some(halt)
    and halt.obstacle is :no_foothold(_)
    and climb * halt.time.float_seconds() > 0.49
}

test "a body that outruns its legs is told that they're kept waiting" {
  runner = Creature { ..biped(), support: :feet_down(0) }
  plan = audited(runner, 2s, (seconds, _) => heading_east(5.0 * seconds), level)
  expect plan.halt?.obstacle is some(:kept_waiting(_))
}

test "a leg that's let go too late to step is still said to be kept waiting" {
  for fifths in 26..60 {
    plan =
      audited(biped(), 3s, (seconds, _) => heading_east(F64(fifths) / 5 * eased(seconds)), level)
    expect plan.halt?.obstacle is none | some(:kept_waiting(_))
  }
}

test "a leg that can't be spared is named" {
  rooted = Creature { ..biped(), support: :feet_down(2) }
  plan = audited(rooted, 2s, (seconds, _) => heading_east(seconds), level)
  expect plan.halt is some(halt) and halt.time == 700ms and halt.obstacle == :needed_for_support(0)
}

test "a body that would tip over stops at its margin" {
  stool = Creature { ..with_pairs(2), support: :balanced(0.305), stride: 2.0 }
  plan = audited(stool, 2s, (seconds, _) => heading_east(seconds), level)
  expect plan.halt is some(halt) and halt.time == 90ms and halt.obstacle == :off_balance
}

test "a walk that can't begin fails" {
  motion = straight(1.0, 1s)
  expect walk(Creature { legs: [] }, motion, level) fails CreatureProblem(:no_legs)
  expect walk(biped(), motion, _ => none) fails CannotStand(:no_foothold(0))
  expect walk(biped(), motion, _ => F64.infinity()) fails BadGround { .. }
}

test "a walk whose last step could land too late for a Duration is refused" {
  age = 24h * 365 * 10_000
  motion = Motion.rigid(age * 3, seconds => heading_east(seconds / 1e12), tick: age)
  hopper = Creature { ..biped(), support: :feet_down(0), swing_time: age }
  expect walk(hopper, motion, level) fails CreatureProblem(:bad_swing_time)
  expect walk(hopper, Motion.rigid(age * 2, _ => heading_east(0.0), tick: age), level) succeeds
}

test "a motion that takes no time has a stance and no steps" {
  plan = audited(with_pairs(3), 0s, (_, _) => heading_east(0.0), level)
  expect plan.halt is none and plan.footfalls().is_empty()
}
