// Walls that are thin enough for a leg to reach the floor behind them, but may be too high for its
// foot to get there.
import footfalls { Creature, Motion, Vec2, walk }

import ./audits/walk_audit { audited }
import ./fixtures/ranges { direction }
import ./fixtures/stroll { Stroll, creature_of, pose_on }
import ./fixtures/zoo { robot, robot_at }

fn wall(height: F64, point: Vec2) -> F64? {
  if 1.0 < point.x < 1.03 { height } else { 0.0 }
}

test "a robot can't step over a wall that's 3 m high, even if its swing only takes a tick" {
  (tick, swing_time) = each((200ms, 200ms), (10ms, 10ms))
  motion = Motion.rigid(20s, seconds => robot_at(0.1 * seconds), tick)
  plan = walk(Creature { ..robot(), swing_time }, motion, point => wall(3.0, point))
  expect plan.halt is not none
}

test "a foot that goes over a wall is within reach between ticks too" {
  motion = Motion.rigid(20s, seconds => robot_at(0.1 * seconds), each(33ms, 70ms, 100ms))
  creature = robot()
  plan = walk(creature, motion, point => wall(0.24, point))
  for count in 0..20_000 {
    time = 1ms * count
    pose = robot_at(0.1 * min(time, plan.halt?.time else time).float_seconds())
    for index, leg in creature.legs {
      expect (plan.foot_at(index, time) - pose.to_world(leg.hip)).length() <= leg.reach
    }
  }
}

test "a robot that's stopped by a wall is told that a leg has no foothold" {
  speed = each(0.03, 0.05, 0.1)
  motion = Motion.rigid(40s, seconds => robot_at(speed * seconds), 20ms)
  plan = walk(robot(), motion, point => wall(3.0, point))
  expect plan.halt?.obstacle is some(:no_foothold(_))
}

type Centimeters = Int where 10 <= it <= 40
type Ticks = Int where 1 <= it <= 8
type ApproachSpeed = Int where 1 <= it <= 4

test "a walk up to any wall keeps the rules, however few ticks a swing takes" (
  height: Centimeters,
  swing: Ticks,
  speed: ApproachSpeed,
) {
  set_time_limit(120s)
  _ = audited(
    robot(),
    16s / speed,
    (seconds, _) => robot_at(0.08 * F64(speed) * seconds),
    point => wall(0.01 * F64(height), point),
    tick: 200ms / swing,
  )
}

type Slant = Int where -2 <= it <= 2

// Something that runs right across the way, and that no foot can get past. A wall is `size` thick.
// A hedge is as thick, and only just higher than a foot can be lifted.
type Kind = pit | wall | hedge

data Barrier { kind: Kind, size: Centimeters, slant: Slant, shift: u8 }

// Returns how far past the barrier's face a point is.
fn depth_in(barrier: Barrier, stroll: Stroll, point: Vec2) -> F64 {
  facing = direction((stroll.bearing + barrier.slant + 24) % 24)
  point.dot(facing) - 0.7 - 0.0005 * F64(barrier.shift)
}

fn height_of(barrier: Barrier, depth: F64) -> F64? {
  if depth < 0.0 { return 0.0 }
  is_inside = depth < 0.01 * F64(barrier.size - 7)
  match barrier.kind {
    :pit => -1.0
    :wall => if is_inside { 3.0 } else { 0.0 }
    :hedge => if is_inside { 0.301 } else { 0.0 }
  }
}

test "whatever bars the way is blamed for the halt just as a cliff would be" (
  barrier: Barrier,
  stroll: Stroll,
) {
  set_time_limit(120s)
  creature = creature_of(stroll)
  motion = Motion.segmented(
    (creature.legs.map(leg => leg.segment).max() else 0) + 1,
    1s + 20s / stroll.speed,
    (seconds, segment) => pose_on(stroll, seconds, segment),
    40ms,
  )

  plan = walk(creature, motion, point => height_of(barrier, depth_in(barrier, stroll, point)))
  at_cliff = walk(creature, motion, point => {
    if depth_in(barrier, stroll, point) < 0.0 { 0.0 } else { none }
  })

  // A foothold that's hard by a wall may be refused, and then the two walks part ways.
  expect plan.halt is not none
  if plan.footfalls() == at_cliff.footfalls() { expect plan.halt == at_cliff.halt }
}
