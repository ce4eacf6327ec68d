// Walks whose body may slow down and lean.
import footfalls {
  CannotStand, Creature, Ground, Walk, Leeway, LeewayProblem, Motion, Pose, Vec2, walk,
  walk_with_leeway,
}
import random
import vectors { vec3 }

import ./audits/leeway_audit { audited_with_leeway }
import ./fixtures/zoo {
  centipede, cliff, ditch, eased, heading_east, level, patient, quadruped, robot, robot_at,
  robot_motion, roomy, wary_quadruped,
}

fn audited_along_x(
  creature: Creature,
  speed: F64,
  duration: Duration,
  leeway: Leeway = roomy,
  ground: Ground = level,
) -> Walk {
  audited_with_leeway(creature, duration, (seconds, _) => robot_at(speed * seconds), ground, leeway)
}

test "a walk that needs no leeway uses none" {
  plan = audited_along_x(robot(), 0.1, 20s)
  plain = walk(robot(), robot_motion(0.1, 20s), level)
  expect plan.footfalls() == plain.footfalls() and plan.footfalls().size == 98
  expect plan.gaits == plain.gaits and plan.gaits.map(gait => gait.kind) == [:wave]
  expect plan.halt is none and plan.stop_time() == 20s
  for count in 0..=2000 {
    time = 10ms * count
    expect plan.moment_at(time) == time.float_seconds() and plan.lean_at(time) == Vec2.zero()
  }
}

fn refusal_of(leeway: Leeway) -> LeewayProblem? {
  _ = walk_with_leeway(robot(), robot_motion(0.1, 1s), level, leeway) catch LeewayProblem(problem) {
    return problem
  }

  none
}

test "a setting that makes no sense is refused by name, even if it isn't needed" {
  bad = each(-0.01, F64.infinity(), -F64.infinity(), 0.0 / 0.0)
  expect refusal_of(Leeway { longest_delay: -1us }) == :bad_longest_delay
  expect refusal_of(Leeway { easing_time: -1us }) == :bad_easing_time
  expect refusal_of(Leeway { greatest_lean: bad }) == :bad_greatest_lean
  expect refusal_of(Leeway { lean_speed: bad }) == :bad_lean_speed
  expect refusal_of(Leeway { lean_speed: 0.0 }) == :bad_lean_speed
  expect refusal_of(Leeway { easing_time: 0s }) is none
}

test "a leeway with no delay and no lean gives just the walk that `walk` does" {
  leeway = each(Leeway {}, Leeway { easing_time: 0s, lean_speed: 5.0 })
  plan = audited_along_x(wary_quadruped(), 0.1, 10s, leeway)
  plain = walk(wary_quadruped(), robot_motion(0.1, 10s), level)
  expect plan.footfalls() == plain.footfalls() and plan.halt == plain.halt
  expect plan.gaits == plain.gaits and plan.stop_time() == plain.stop_time()
  expect plan.footfalls().map(step => (step.leg, step.lift, step.land)) == [(3, 500ms, 700ms)]

  halt = plan.halt else panic("it kept its balance")
  expect halt.time == 790ms and (halt.distance - 0.079).abs() < 1e-9
  expect "{halt.obstacle}" == "the body would lose its balance"
}

fn failure_over_no_ground(creature: Creature, leeway: Leeway) -> Text? {
  _ = walk_with_leeway(creature, robot_motion(0.1, 10s), _ => none, leeway) catch problem {
    return "{problem}"
  }

  none
}

test "a bad leeway is reported first, then a bad creature, and then a lack of ground" {
  legless = Creature { legs: [] }
  negative = Leeway { longest_delay: -1s, greatest_lean: -1.0 }
  expect failure_over_no_ground(legless, negative) == "the longest delay can't be negative"
  expect failure_over_no_ground(legless, roomy) == "the creature has no legs"
  expect failure_over_no_ground(robot(), roomy) == "leg 0 can't reach solid ground at the start"
}

test "a motion that takes no time has no steps and no halt, even with leeway" {
  plan = audited_along_x(wary_quadruped(), 0.1, 0s)
  expect plan.footfalls().is_empty() and plan.halt is none and plan.stop_time() == 0s
}

test "a creature can't lean to stand at the start" {
  tipping = Creature { ..quadruped(), center_of_mass: vec3(0.11, 0.0, 0.0) }
  motion = robot_motion(0.1, 1s)
  expect walk_with_leeway(tipping, motion, level, roomy) fails CannotStand(:unsupported)
}

test "a quadruped that sets off too fast eases off, and needn't lean" {
  expect walk(quadruped(), robot_motion(0.1, 10s), level).halt?.time == 1s
  plan = audited_along_x(quadruped(), 0.1, 10s, Leeway { longest_delay: 20s })
  expect plan.halt is none and plan.stop_time() <= 13s
  for count in 0..=1300 { expect plan.pose_at(0, 10ms * count).position.y == 0.0 }
}

test "a quadruped that only needs help to set off soon walks upright and at full tempo" {
  plan = audited_along_x(quadruped(), 0.01 * F64(each(9..=16)), 15s)
  expect plan.halt is none and (plan.moment_at(14s) - plan.moment_at(5s) - 9.0).abs() < 1e-9
  for count in 500..=1500 { expect plan.lean_at(10ms * count) == Vec2.zero() }
}

test "a quadruped leans to keep its margin, and ends upright" {
  expect walk(wary_quadruped(), robot_motion(0.1, 10s), level).halt?.time == 790ms
  plan = audited_along_x(wary_quadruped(), 0.1, 10s)
  expect plan.halt is none and plan.lean_at(plan.stop_time()) == Vec2.zero()
  expect plan.pose_at(0, plan.stop_time()) == Pose { position: vec3(1.0, 0.0, 0.1) }
}

test "a body that may not be late can still lean" {
  plan = audited_along_x(wary_quadruped(), 0.05, 10s, Leeway { greatest_lean: 0.06 })
  expect plan.halt is none and plan.stop_time() == 10s and plan.moment_at(5s) == 5.0
}

test "a quadruped that may not lean takes longer steps to keep its margin" {
  plan = audited_along_x(wary_quadruped(), each(0.05, 0.1, 0.3), 5s, Leeway { longest_delay: 20s })
  expect plan.halt is none
}

test "a stride that's too long or too short doesn't keep a body from giving way" {
  creature = Creature { ..wary_quadruped(), stride: each(0.01, 1.0), step_height: 0.02 }
  expect audited_along_x(creature, 0.1, 5s).halt is none
}

test "a body that rises too fast slows down, so that its feet can move in under it" {
  plan = audited_with_leeway(robot(), 1s, (seconds, _) => {
    Pose { position: vec3(0.0, 0.0, min(0.1 + seconds, 0.19)) }
  }, level, roomy)

  expect plan.halt is none and plan.stop_time() > 1s
}

test "a quadruped crosses a ditch" {
  expect walk(quadruped(), robot_motion(0.2, 8s), ditch).halt?.time == 500ms
  expect audited_along_x(quadruped(), 0.2, 8s, ground: ditch).halt is none
}

fn dash(seconds: F64) -> Pose {
  robot_at(0.1 * seconds + 0.9 * (seconds - 5.0).clamp(0.0, 3.0))
}

test "a hexapod only gives way around a dash" {
  motion = Motion.rigid(18s, dash)
  expect walk(robot(), motion, level).halt?.time == 5.14s
  plan = audited_with_leeway(robot(), 18s, (seconds, _) => dash(seconds), level, roomy)
  expect plan.halt is none and plan.stop_time() <= 26s
  for count in 0..plan.stop_time() / 10ms {
    time = 10ms * count
    moment = plan.moment_at(time)
    if time <= 2s { expect moment == time.float_seconds() }
    if time <= 2s or moment >= 13.0 { expect plan.lean_at(time) == Vec2.zero() }
    if moment >= 13.0 and time + 10ms < plan.stop_time() {
      expect (plan.moment_at(time + 10ms) - moment - 0.01).abs() < 1e-12
    }
  }

  expect plan.gaits.last()?.kind == :wave
}

test "a body that's slow to ease starts in time for a dash, and doesn't crawl" {
  (easing_time, longest_delay) = each((2s, 30s), (10s, 45s), (1m, 1m))
  leeway = Leeway { ..roomy, longest_delay, easing_time }
  plan = audited_with_leeway(wary_quadruped(), 18s, (seconds, _) => dash(seconds), level, leeway)
  expect plan.halt is none
}

test "a body can ease off even if that changes a tick's advance by less than a microsecond" {
  leeway = Leeway { ..roomy, easing_time: 2s }
  plan = audited_with_leeway(robot(), 9s, (seconds, _) => dash(seconds), level, leeway, tick: 1ms)
  expect plan.halt is none and plan.moment_at(2s) == 2.0
}

test "a hexapod halts at a cliff, and doesn't stand about" {
  plan = audited_along_x(robot(), 0.1, 20s, patient, ground: cliff)
  halt = plan.halt else panic("it walked on air")
  today = walk(robot(), robot_motion(0.1, 20s), cliff).halt?.distance else panic("it walked on air")
  expect today.to_fixed(3) == "1.488" and today <= halt.distance <= 1.56
  expect halt.time <= 25s and halt.obstacle is :no_foothold(_)
  expect plan.pose_at(0, halt.time + 1m) == plan.pose_at(0, halt.time)
}

test "a hexapod that runs at a cliff keeps to tripods, and halts upright" {
  plan = audited_along_x(robot(), 1.0, 5s, ground: cliff)
  expect plan.footfalls().size == 35
  expect plan.gaits.map(gait => (gait.kind, gait.from, gait.until)) == [(:tripod, 0s, 2s)]

  halt = plan.halt else panic("it walked on air")
  expect halt.time == 2.4s and "{halt.obstacle}" == "leg 0 can't reach a foothold"
  expect plan.lean_at(halt.time) == Vec2.zero()
  expect (plan.moment_at(halt.time) - 1.49692).abs() < 1e-9
  expect (halt.distance - 1.49692).abs() < 1e-9
}

fn round_a_corner(seconds: F64, _segment: Int) -> Pose {
  Pose { position: vec3(0.1 * min(seconds, 5.0), 0.1 * max(seconds - 5.0, 0.0), 0.1) }
}

fn cliff_to_the_left(point: Vec2) -> F64? {
  if point.y < 0.6 { 0.0 } else { none }
}

test "a halt's distance is measured around a corner, with or without leeway" {
  plain = walk(robot(), Motion.segmented(1, 20s, round_a_corner), cliff_to_the_left)
  halt = plain.halt else panic("it walked on air")
  expect halt.time == 10.98s and "{halt.obstacle}" == "leg 4 can't reach a foothold"
  expect (halt.distance - 1.098).abs() < 1e-9

  leeway = each(Leeway {}, roomy)
  expect audited_with_leeway(robot(), 20s, round_a_corner, cliff_to_the_left, leeway).halt == halt
}

test "a body that's slow to ease doesn't crawl up to a dead end, to gain a centimeter or two" {
  leeway = Leeway { ..roomy, longest_delay: 1h, easing_time: each(2s, 10s, 1m) }
  plan = audited_along_x(robot(), 0.3, 10s, leeway, cliff)
  expect plan.halt is some(halt) and halt.time <= 8s
}

test "a body doesn't lean back at a dead end, just so that its moment can run on" {
  plan = audited_along_x(robot(), each(0.1, 2.0), 20s, ground: cliff)

  // The front hips are 0.16 ahead, and can pass a foot by 0.174 at most.
  expect plan.halt is some(halt) and 1.48 <= halt.distance <= 1.5 - 0.16 + 0.174
}

test "a hexapod that's far too fast halts before it's later than it may be" {
  plan = audited_along_x(robot(), 5.0, 2s, Leeway { ..roomy, longest_delay: 1s })
  halt = plan.halt else panic("it kept up")
  expect halt.time.float_seconds() - plan.moment_at(halt.time) <= 1.0
}

fn round_a_circle(seconds: F64) -> Pose {
  angle = seconds / 0.5
  Pose {
    position: vec3(0.5 * angle.sin(), 0.5 - 0.5 * angle.cos(), 0.1),
    heading: angle.sin().atan2(angle.cos()),
  }
}

test "a hexapod that's slowed in a circle turns smoothly where its heading's number jumps" {
  motion = Motion.rigid(5s, round_a_circle)
  expect walk(robot(), motion, level).halt?.time == 90ms
  plan = audited_with_leeway(robot(), 5s, (seconds, _) => round_a_circle(seconds), level, roomy)
  expect plan.halt is none
  for count in 0..plan.stop_time() / 10ms {
    turn = plan.pose_at(0, 10ms * (count + 1)).heading - plan.pose_at(0, 10ms * count).heading
    expect turn.sin().atan2(turn.cos()).abs() <= 0.02 + 1e-12
  }
}

fn in_a_row(seconds: F64, segment: Int) -> Pose { heading_east(6.0 * seconds - 0.8 * F64(segment)) }

test "a centipede's segments give way together" {
  motion = Motion.segmented(20, 5s, in_a_row)
  expect walk(centipede(), motion, level).halt?.time == 110ms
  plan = audited_with_leeway(centipede(), 5s, in_a_row, level, roomy)

  // Once its legs are in rhythm, they can keep up.
  expect plan.halt is none and plan.stop_time() < 6s
  for count in 0..=plan.stop_time() / 7ms {
    for segment in 1..20 {
      gap = plan.pose_at(segment - 1, 7ms * count).position
        - plan.pose_at(segment, 7ms * count).position
      expect (gap - vec3(0.8, 0.0, 0.0)).length() < 1e-12
    }
  }

  expect walk_with_leeway(centipede(), motion, level, Leeway {
    ..roomy,
    greatest_lean: -0.01,
  }) fails LeewayProblem(:bad_greatest_lean)

  expect walk_with_leeway(centipede(), motion, level, Leeway {
    ..roomy,
    lean_speed: 0.0,
  }) fails LeewayProblem(:bad_lean_speed)
}

test "a centipede that's in a quick wave gets through a dash, and goes back to its wave" {
  set_time_limit(120s)
  plan = audited_with_leeway(centipede(), 40s, (seconds, segment) => {
    distance = 4.0 * eased(seconds / 2) + 8.0 * (seconds - 14.0).clamp(0.0, 2.0)
    heading_east(distance - 0.8 * F64(segment))
  }, level, roomy, tick: 20ms)

  expect plan.halt is none and plan.moment_at(12s) == 12.0
  expect plan.stop_time() < 45s
  expect plan.gaits.any(gait => gait.kind == :wave and gait.from < 12s)
  expect plan.gaits.last()?.kind == :wave
}

// The search is chancy, so one walk that gets through says little about those near it.
test "quadrupeds get across ditches, at many speeds and with many margins" {
  set_time_limit(120s)
  var rng = random.new(1)
  for _ in 0..40 {
    speed = 0.05 + 0.5 * rng.float()
    creature = Creature { ..quadruped(), support: :balanced(0.01 * F64(rng.below(4))) }
    (edge, width) = (0.3 + 0.3 * rng.float(), 0.17 * rng.float())
    duration = Duration.from_float_seconds(1.2 / speed) else panic("it's at most 24 s")
    plan = audited_along_x(creature, speed, duration, ground: point => {
      if edge < point.x < edge + width { none } else { 0.0 }
    })

    expect plan.halt is none
  }
}
