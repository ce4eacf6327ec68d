// Walls that are thin enough for a leg to reach the floor behind them, but may be too high for its
// foot to get there.
import footfalls { Creature, Motion, Vec2, walk }

import ./audit { audited }
import ./zoo { robot, robot_at }

fn wall(height: F64, point: Vec2) -> F64? {
  if 1.0 < point.x < 1.03 { height } else { 0.0 }
}

test "a robot can't step over a wall that's 3 m high, even if its swing only takes a tick" {
  (tick, swing_time) = each((200ms, 200ms), (10ms, 10ms))
  motion = Motion.rigid(20s, seconds => robot_at(0.1 * seconds), tick)
  plan = walk(Creature { ..robot(), swing_time }, motion, point => wall(3.0, point))
  expect plan.halt is not none
}

test "a foot that goes over a wall is within reach between ticks too" {
  motion = Motion.rigid(20s, seconds => robot_at(0.1 * seconds), each(33ms, 70ms, 100ms))
  creature = robot()
  plan = walk(creature, motion, point => wall(0.24, point))
  for count in 0..20_000 {
    time = 1ms * count
    pose = robot_at(0.1 * min(time, plan.halt?.time else time).float_seconds())
    for index, leg in creature.legs {
      expect (plan.foot_at(index, time) - pose.to_world(leg.hip)).length() <= leg.reach
    }
  }
}

test "a robot that's stopped by a wall is told that a leg has no foothold" {
  speed = each(0.03, 0.05, 0.1)
  motion = Motion.rigid(40s, seconds => robot_at(speed * seconds), 20ms)
  plan = walk(robot(), motion, point => wall(3.0, point))
  expect plan.halt?.obstacle is some(:no_foothold(_))
}

type Centimeters = Int where 10 <= it <= 40
type Ticks = Int where 1 <= it <= 8
type Pace = Int where 1 <= it <= 4

test "a walk up to any wall keeps the rules, however few ticks a swing takes" (
  height: Centimeters,
  swing: Ticks,
  pace: Pace,
) {
  set_time_limit(120s)
  _ = audited(
    robot(),
    16s / pace,
    (seconds, _) => robot_at(0.08 * F64(pace) * seconds),
    point => wall(0.01 * F64(height), point),
    tick: 200ms / swing,
  )
}
