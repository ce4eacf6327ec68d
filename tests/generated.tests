// Odd creatures on odd journeys. Many can't get far, but whatever walk they get has to be sound.
import footfalls { Creature, Leg, Motion, Pose, Support, Vec2, walk }
import math { tau }
import vectors { vec2, vec3 }

import ./audit { audited }

type Level = Int where 0 <= it <= 4
type Swerve = Int where -4 <= it <= 4

// The legs stand in a ring, and each entry of `extras` makes one of them longer.
data Anatomy {
  leg_count: Int,
  extras: [Level; 9],
  waits: List<(u8, u8)>,
  stride: Level,
  swing: Level,
  margin: Level?,
} where 1 <= leg_count <= 9

data Route { speed: Swerve, turn: Swerve, sway: Level, bob: Level, tick: Level }
data Land { bumps: Level, holes: Level, cliff: Level }

fn creature_of(anatomy: Anatomy) -> Creature {
  count = anatomy.leg_count
  legs = List.filled_by(count, leg => {
    outward = vec2(1.0, 0.0)
      .rotate(vec2((tau * F64(leg) / F64(count)).cos(), (tau * F64(leg) / F64(count)).sin()))
    Leg {
      hip: vec3(0.4 * outward.x, 0.4 * outward.y, 0.0),
      reach: 1.0 + 0.1 * F64(anatomy.extras[leg]),
      spread: outward * 0.3,
    }
  })

  support: Support = if anatomy.margin is some(margin) and count >= 4 {
    :balanced(0.02 * F64(margin))
  } else {
    :feet_down(count / 2)
  }

  Creature {
    legs,
    waits: anatomy.waits
      .map(((a, b)) => (Int(a) % count, Int(b) % count))
      .filter(((a, b)) => a != b),
    stride: 0.2 + 0.3 * F64(anatomy.stride),
    swing_time: 1ms + 70ms * anatomy.swing,
    support,
  }
}

fn pose_on(route: Route, seconds: F64) -> Pose {
  x = 0.3 * F64(route.speed) * seconds
  y = 0.1 * F64(route.sway) * (3 * seconds).sin()
  tilt = 0.04 * F64(route.bob) * (5 * seconds).sin()
  Pose {
    position: vec3(x, y, 0.5 + tilt),
    heading: 0.2 * F64(route.turn) * seconds,
    pitch: tilt,
    roll: -tilt,
  }
}

// The ground is whole where the walk begins, so that every creature can stand. The holes cut some
// of its terraces down to slivers.
fn height_of(land: Land, point: Vec2) -> F64? {
  ripple = (5 * point.x).sin() * (4 * point.y).cos()
  if point.length() > 1.5 + F64(land.cliff) { return none }
  if point.length() > 0.8 and ripple > 1.0 - 0.4 * F64(land.holes) { return none }
  0.05 * F64(land.bumps) * (2 * ripple).floor() / 2
}

test "any walk keeps the rules" (anatomy: Anatomy, route: Route, land: Land) {
  set_time_limit(120s)
  tick = 20ms + 10ms * route.tick
  _ = audited(
    creature_of(anatomy),
    3s,
    (seconds, _) => pose_on(route, seconds),
    point => height_of(land, point),
    tick,
    has_slivers: true,
  )
}

test "no number makes the planner panic or hang" (size: F64, stride: F64, speed: F64, height: F64) {
  leg = Leg { hip: vec3(0.0, size / 4, 0.0), reach: size }
  creature = Creature { ..Creature.paired([leg]), stride, support: :feet_down(1) }
  _ = {
    walk(
      creature,
      Motion.rigid(300ms, seconds => Pose { position: vec3(speed * seconds, 0.0, 0.0) }, 50ms),
      _ => height,
    )
  } catch _ {
    return
  }
}
