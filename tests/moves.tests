// Footprints that are moved by hand.
import footfalls {
  BadGround, Creature, Ground, Motion, MoveProblem, Pose, Vec2, Vec3, Walk, move_footprint, walk,
  walk_with_leeway,
}
import vectors { vec2, vec3 }

import ./fixtures/zoo { cliff, level, robot, robot_motion, roomy }

fn stroll(ground: Ground) -> Walk { walk(robot(), robot_motion(0.1, 20s), ground) }

fn is_near(a: Vec3, b: Vec3) -> Bool { (a - b).length() < 1e-9 }

test "a step lands on its moved footprint, and the next one starts from there" {
  plan = stroll(level)
  planned = plan.footfalls_of(2)[5]
  expect planned.lift == 7.3s and is_near(planned.from, vec3(0.68, 0.14, 0.0))
  expect planned.land == 7.5s and is_near(planned.to, vec3(0.8, 0.14, 0.0))

  moved = move_footprint(plan, 2, 5, vec2(0.81, 0.15), level)
  expect is_near(moved.foot_at(2, 7.4s), vec3(0.745, 0.145, 0.02))
  for count in 750..=850 {
    expect moved.foot_at(2, 10ms * count) == vec3(0.81, 0.15, 0.0)
  }

  next = moved.footfalls_of(2)[6]
  expect next.from == vec3(0.81, 0.15, 0.0)
  expect next.land == 8.7s and is_near(next.to, vec3(0.92, 0.14, 0.0))

  expect moved.footfalls().size == 98
  expect moved.footfalls().count(step => plan.footfalls().has(step)) == 96
  expect moved.gaits == plan.gaits and moved.gaits.map(gait => gait.kind) == [:wave]
  expect is_near(plan.foot_at(2, 8s), vec3(0.8, 0.14, 0.0))
}

test "moves add up, and moving the footprints back undoes them" {
  plan = stroll(level)
  once = move_footprint(plan, 2, 5, vec2(0.81, 0.15), level)
  twice = move_footprint(once, 2, 6, vec2(0.91, 0.15), level)
  steps = twice.footfalls_of(2)
  expect steps[6].from == vec3(0.81, 0.15, 0.0) and steps[6].to == vec3(0.91, 0.15, 0.0)
  expect steps[7].from == vec3(0.91, 0.15, 0.0) and is_near(steps[7].to, vec3(1.04, 0.14, 0.0))

  var back = twice
  for number in each([5, 6], [6, 5]) {
    back = move_footprint(back, 2, number, plan.footfalls_of(2)[number].to.xy(), level)
  }

  expect back.footfalls() == plan.footfalls()
}

test "a foot stays on its last footprint for good" {
  plan = stroll(level)
  expect plan.footfalls_of(1).size == 16 and plan.footfalls_of(1)[15].land == 19.1s
  expect is_near(plan.footfalls_of(1)[15].to, vec3(2.12, -0.14, 0.0))

  moved = move_footprint(plan, 1, 15, vec2(2.11, -0.15), level)
  expect moved.foot_at(1, each(19.1s, 79.1s)) == vec3(2.11, -0.15, 0.0)
  expect moved.footfalls().size == 98
}

fn slope(point: Vec2) -> F64? { point.x / 10 }

test "a moved footprint is at the ground's height" {
  motion = Motion.rigid(10s, seconds => {
    Pose { position: vec3(0.1 * seconds, 0.0, 0.1 + 0.01 * seconds) }
  })

  plan = walk(robot(), motion, slope)
  planned = plan.footfalls_of(0)[3]
  expect planned.land == 5.3s and is_near(planned.to, vec3(0.741, 0.14, 0.0741))
  moved = move_footprint(plan, 0, 3, vec2(0.76, 0.14), slope)
  expect moved.footfalls_of(0)[3].to == vec3(0.76, 0.14, 0.76 / 10)
}

test "a move leaves a halt as it was" {
  plan = stroll(cliff)
  expect plan.halt is some(halt) and halt.time == 14.88s and (halt.distance - 1.488).abs() < 1e-9
  expect is_near(plan.footfalls_of(3)[4].to, vec3(0.62, -0.14, 0.0))
  moved = move_footprint(plan, 3, 4, vec2(0.62, -0.15), cliff)
  expect moved.footfalls_of(3)[4].to == vec3(0.62, -0.15, 0.0) and moved.halt == plan.halt
}

test "a move leaves a body that gives way as it was" {
  motion = robot_motion(1.0, 5s)
  plan = walk_with_leeway(robot(), motion, level, roomy)
  point = plan.footfalls_of(2)[10].to.xy() + vec2(0.0, 0.005)
  moved = move_footprint(plan, 2, 10, point, level)
  expect moved.footfalls_of(2)[10].to == Vec3.of(point, 0.0)
  expect plan.stop_time() > 5s and moved.stop_time() == plan.stop_time()
  for count in 0..=plan.stop_time() / 5ms {
    time = 5ms * count
    expect moved.pose_at(0, time) == plan.pose_at(0, time)
    expect moved.moment_at(time) == plan.moment_at(time)
    expect moved.lean_at(time) == plan.lean_at(time)
  }
}

fn refusal_of(plan: Walk, leg: Int, step: Int, point: Vec2, ground: Ground) -> MoveProblem? {
  _ = move_footprint(plan, leg, step, point, ground) catch MoveProblem(problem) { return problem }
  none
}

test "a move needs a leg and a step that are there" {
  plan = stroll(level)
  point = vec2(0.8, 0.14)
  expect refusal_of(plan, each(6, -1, Int.max_value()), 0, point, level) == :no_such_leg
  expect refusal_of(plan, 2, each(16, -1, Int.max_value()), point, level) == :no_such_step
}

test "a move needs a finite point" {
  bad = each(0.0 / 0.0, F64.infinity(), -F64.infinity())
  point = each(vec2(bad, 0.14), vec2(0.8, bad))
  expect refusal_of(stroll(level), 2, 5, point, level) == :not_finite
}

// The robot's planned steps go past this patch.
fn with_patch(height: F64?, point: Vec2) -> F64? {
  if 0.7 <= point.x <= 0.9 and 0.15 <= point.y <= 0.17 { height } else { 0.0 }
}

test "a move needs ground at the point" {
  ground = with_patch(none, _)
  plan = stroll(ground)
  expect plan.footfalls() == stroll(level).footfalls()
  expect refusal_of(plan, 2, 5, vec2(0.8, 0.16), ground) == :no_ground
}

test "a move fails if the ground's height there isn't finite" {
  ground = with_patch(F64.infinity(), _)
  plan = stroll(ground)
  expect move_footprint(plan, 2, 5, vec2(0.8, 0.16), ground) fails BadGround(_)
}

fn endlessly_high_outside(from: F64, until: F64, point: Vec2) -> F64? {
  if from <= point.x <= until { 0.0 } else { F64.infinity() }
}

// Moves leg 2's step 5, and returns the point at which the ground's height wasn't finite, if any.
fn bad_ground_outside(from: F64, until: F64) -> Vec2? {
  ground = endlessly_high_outside(from, until, _)
  _ = move_footprint(stroll(level), 2, 5, vec2(0.81, 0.15), ground) catch BadGround(bad) {
    return bad.at
  }

  none
}

test "a move also fails if the height at a footprint next to it isn't finite, but no further off" {
  expect bad_ground_outside(-1.0, 0.9) is some(at) and (at - vec2(0.92, 0.14)).length() < 1e-9
  expect bad_ground_outside(0.7, 3.0) is some(at) and (at - vec2(0.68, 0.14)).length() < 1e-9
  expect bad_ground_outside(-1.0, 1.0) is none
}

fn raised(_point: Vec2) -> F64? { 0.01 }

fn floor_between(from: F64, until: F64, point: Vec2) -> F64? {
  if from < point.x < until { 0.0 } else { none }
}

// Step 5 starts at x = 0.68, and step 6 lands at x = 0.92.
test "a move is refused if the footprints on either side aren't on the ground that it's given" {
  plan = stroll(level)
  point = vec2(0.81, 0.15)
  expect refusal_of(plan, 2, 5, point, raised) == :other_ground
  expect refusal_of(plan, 2, 5, point, at => floor_between(-1.0, 0.85, at)) == :other_ground
  expect refusal_of(plan, 2, 5, point, at => floor_between(0.7, 3.0, at)) == :other_ground
  expect refusal_of(plan, 1, 15, vec2(2.11, -0.15), raised) == :other_ground
}

test "other ground comes after what's wrong with the point itself, and before its reach" {
  plan = stroll(level)
  expect refusal_of(plan, 6, 5, vec2(0.81, 0.15), raised) == :no_such_leg
  expect refusal_of(plan, 2, 16, vec2(0.81, 0.15), raised) == :no_such_step
  expect refusal_of(plan, 2, 5, vec2(0.0 / 0.0, 0.15), raised) == :not_finite
  expect refusal_of(plan, 2, 5, vec2(0.81, 0.15), at => floor_between(-1.0, 0.75, at)) == :no_ground
  expect refusal_of(plan, 2, 5, vec2(5.0, 0.15), raised) == :other_ground
}

test "a move doesn't notice ground that only differs elsewhere" {
  moved = move_footprint(stroll(level), 2, 5, vec2(0.81, 0.15), point => {
    if 0.805 <= point.x <= 0.815 and 0.145 <= point.y <= 0.155 { 0.01 } else { 0.0 }
  })

  expect moved.footfalls_of(2)[5].to == vec3(0.81, 0.15, 0.01)
}

// A foot on the floor can be 0.1732 from under its hip. Leg 2's hip is at (0.75, 0.04) when step 5
// lands, and at (0.85, 0.04) when the foot lifts again.
test "a moved foot has to be within reach for as long as it stands" {
  plan = stroll(level)
  expect refusal_of(plan, 2, 5, each(vec2(0.9, 0.14), vec2(1e308, -1e308)), level)
    == :out_of_reach(7.5s)
  expect refusal_of(plan, 2, 5, vec2(0.7, 0.14), level) == :out_of_reach(8.42s)

  // This is a last footprint, so the foot stands until the end.
  expect refusal_of(plan, 1, 15, vec2(2.0, -0.14), level) == :out_of_reach(19.82s)
}

test "a step that lands after the body has stopped is judged by where the body stays" {
  plan = walk(robot(), robot_motion(0.1, 7.4s), level)
  expect plan.footfalls_of(2).size == 6 and plan.stop_time() == 7.4s
  last = plan.footfalls_of(2)[5]
  expect last.lift == 7.3s and last.land == 7.5s and is_near(last.to, vec3(0.74, 0.14, 0.0))

  moved = move_footprint(plan, 2, 5, vec2(0.75, 0.15), level)
  expect moved.foot_at(2, 7.5s + 1h) == vec3(0.75, 0.15, 0.0)
  expect refusal_of(plan, 2, 5, vec2(0.89, 0.14), level) is some(problem)
    and "{problem}" == "the foot would be out of reach by 7.5s"
}

test "a foot has to be able to swing to its moved footprint, and on from it" {
  // The pillar is beside the planned steps, and is on the way to or from the moved footprint.
  (start, number) = each((0.75, 5), (0.82, 6))
  ground = with_pillar(start, _)
  plan = stroll(ground)
  expect plan.footfalls() == stroll(level).footfalls()
  expect refusal_of(plan, 2, 5, vec2(0.8, 0.19), ground) == :no_arc(number)
}

fn with_pillar(start: F64, point: Vec2) -> F64? {
  if start <= point.x <= start + 0.03 and point.y >= 0.15 { 1.0 } else { 0.0 }
}

// When leg 4 lifts at 8.3 s, leg 2's foot is the only one behind the weight and to its left.
test "a move can't leave the body unsupported" {
  inward = vec2(0.8, -0.05)
  expect refusal_of(stroll(level), 2, 5, inward, level) == :unsupported(8.31s)
  expect refusal_of(stroll(level), 2, 5, vec2(0.8, -0.02), level) is none

  // The same number of feet are down wherever they are.
  motion = robot_motion(0.1, 20s)
  nimble = walk(Creature { ..robot(), support: :feet_down(3) }, motion, level)
  expect refusal_of(nimble, 2, 5, inward, level) is none
}
