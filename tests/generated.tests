// Odd creatures on odd journeys. Some can't get far, but whatever walk they get has to be sound.
import footfalls { Creature, Leg, Motion, Pose, Support, Vec2, Walk, walk }
import math { tau }
import random
import vectors { vec2, vec3 }

import ./audit { audited }

pub type Level = Int where 0 <= it <= 4
pub type Swerve = Int where -4 <= it <= 4

// The legs stand in a ring, and each entry of `extras` makes one of them longer. They're dealt
// out among the segments, of which there's one more than there are `joints`.
pub data Anatomy {
  leg_count: Int,
  extras: [Level; 9],
  waits: List<(u8, u8)>,
  stride: Level,
  swing: Level,
  margin: Level?,
  joints: Level,
  center: [Swerve; 3],
} where 1 <= leg_count <= 9

pub data Route {
  speed: Swerve,
  turn: Swerve,
  sway: Level,
  bob: Level,
  bend: Level,
  tick: Level,
  length: Level,
}

pub data Land { bumps: Level, holes: Level, cliff: Level? }

pub fn creature_of(anatomy: Anatomy) -> Creature {
  count = anatomy.leg_count
  legs = List.filled_by(count, leg => {
    outward = vec2(1.0, 0.0)
      .rotate(vec2((tau * F64(leg) / F64(count)).cos(), (tau * F64(leg) / F64(count)).sin()))
    Leg {
      hip: vec3(0.4 * outward.x, 0.4 * outward.y, 0.0),
      reach: 1.0 + 0.1 * F64(anatomy.extras[leg]),
      spread: outward * 0.3,
      segment: leg % (anatomy.joints + 1),
    }
  })

  support: Support = if anatomy.margin is some(margin) and count >= 4 {
    :balanced(0.02 * F64(margin))
  } else {
    :feet_down(count / 2)
  }

  Creature {
    legs,
    waits: anatomy.waits
      .map(((a, b)) => (Int(a) % count, Int(b) % count))
      .filter(((a, b)) => a != b),
    stride: 0.2 + 0.3 * F64(anatomy.stride),
    swing_time: 1ms + 70ms * anatomy.swing,
    support,
    center_of_mass: vec3(F64(anatomy.center[0]), F64(anatomy.center[1]), F64(anatomy.center[2]))
      * 0.03,
  }
}

// Each segment goes where the one before it went a moment ago, and writhes from side to side.
pub fn pose_on(route: Route, time: F64, segment: Int) -> Pose {
  seconds = max(time - 0.05 * F64(segment), 0.0)
  writhe = 0.04 * F64(route.bend) * (2 * time * F64(segment)).sin()
  x = 0.3 * F64(route.speed) * seconds
  y = 0.1 * F64(route.sway) * (3 * seconds).sin()
  tilt = 0.04 * F64(route.bob) * (5 * seconds).sin()
  Pose {
    position: vec3(x, y, 0.5 + tilt),
    heading: 0.2 * F64(route.turn) * seconds + writhe,
    pitch: tilt,
    roll: -tilt,
  }
}

// The ground is whole where the walk begins, so that every creature can stand. The holes cut some
// of its terraces down to slivers.
pub fn height_of(land: Land, point: Vec2) -> F64? {
  ripple = (5 * point.x).sin() * (4 * point.y).cos()
  if land.cliff is some(cliff) and point.length() > 1.5 + F64(cliff) { return none }
  if point.length() > 0.8 and ripple > 1.0 - 0.4 * F64(land.holes) { return none }
  0.05 * F64(land.bumps) * (2 * ripple).floor() / 2
}

fn duration_of(route: Route) -> Duration { 3s + 4s * route.length }

fn audited_walk(anatomy: Anatomy, route: Route, land: Land) -> Walk {
  audited(
    creature_of(anatomy),
    duration_of(route),
    (seconds, segment) => pose_on(route, seconds, segment),
    point => height_of(land, point),
    tick: 20ms + 10ms * route.tick,
    has_slivers: land.holes > 0 or land.cliff is not none,
  )
}

test "any walk keeps the rules" (anatomy: Anatomy, route: Route, land: Land) {
  set_time_limit(120s)
  _ = audited_walk(anatomy, route, land)
}

// Few of those walks halt, so here the body goes faster and faster until it has to.
fn audited_dash(anatomy: Anatomy, route: Route, land: Land?) -> Walk {
  audited(
    creature_of(anatomy),
    3s,
    (seconds, segment) => pose_on(route, seconds * seconds * seconds, segment),
    point => if land is some(rough) { height_of(rough, point) } else { 0.0 },
    tick: 20ms + 10ms * route.tick,
    has_slivers: land is not none,
  )
}

test "any walk that's too fast halts for a true reason" (
  anatomy: Anatomy,
  route: Route,
  land: Land?,
) {
  set_time_limit(120s)
  _ = audited_dash(anatomy, route, land)
}

test "a leg isn't said to wait for a neighbor that only lifted after its turn" {
  extras: [Level; 9] = [1, 0, 0, 0, 0, 0, 0, 0, 0]
  waits: List<(u8, u8)> = [(0, 2), (4, 3)]
  plan = audited_dash(
    Anatomy {
      leg_count: 8,
      extras,
      waits,
      stride: 0,
      swing: 0,
      margin: 0,
      joints: 0,
      center: [0, 0, 0],
    },
    Route { speed: 2, turn: 0, sway: 4, bob: 0, bend: 0, tick: 2, length: 0 },
    Land { bumps: 2, holes: 0, cliff: none },
  )

  expect plan.halt?.obstacle is some(:needed_for_support(_))
}

// Its legs don't wait for each other, and a swing takes one tick.
fn quick_stepper(leg_count: Int, extra: Level) -> Anatomy {
  extras: [Level; 9] = [extra; 9]
  center: [Swerve; 3] = [0; 3]
  Anatomy { leg_count, extras, waits: [], stride: 0, swing: 0, margin: none, joints: 0, center }
}

test "a leg whose swing takes one tick lifts while it still has reach to spare" {
  route = Route { speed: 2, turn: 1, sway: 1, bob: 0, bend: 0, tick: 3, length: 0 }
  expect audited_dash(quick_stepper(1, 1), route, none).halt is none
}

test "a leg whose last chance to lift was a whole swing ago is told what held it back" {
  route = Route { speed: 3, turn: -1, sway: 0, bob: 0, bend: 0, tick: 1, length: 0 }
  plan = audited_dash(quick_stepper(2, 0), route, none)
  expect plan.halt?.obstacle is some(:needed_for_support(_))
}

fn level_from(edit rng: random.Rng) -> Level { rng.below(5) }

fn swerve_from(edit rng: random.Rng) -> Swerve { rng.below(9) - 4 }

pub fn anatomy_from(edit rng: random.Rng) -> Anatomy {
  var extras: [Level; 9] = [0; 9]
  for edit extra in extras { extra = level_from(edit rng) }
  Anatomy {
    leg_count: 1 + rng.below(9),
    extras,
    waits: List.filled_by(rng.below(8), _ => (u8(rng.below(256)), u8(rng.below(256)))),
    stride: level_from(edit rng),
    swing: level_from(edit rng),
    margin: if rng.below(2) == 0 { level_from(edit rng) } else { none },
    joints: level_from(edit rng),
    center: [swerve_from(edit rng), swerve_from(edit rng), swerve_from(edit rng)],
  }
}

pub fn route_from(edit rng: random.Rng) -> Route {
  Route {
    speed: swerve_from(edit rng),
    turn: swerve_from(edit rng),
    sway: level_from(edit rng),
    bob: level_from(edit rng),
    bend: level_from(edit rng),
    tick: level_from(edit rng),
    length: level_from(edit rng),
  }
}

// A planner that halted at once would keep every rule. Today, 95 of this sample finish.
test "most odd creatures get to the end of their journeys" {
  set_time_limit(120s)
  (bumps, holes) = each((0, 0), (4, 0), (2, 2))
  land = Land { bumps, holes, cliff: none }
  var rng = random.new(1), finished = 0
  for _ in 0..100 {
    plan = audited_walk(anatomy_from(edit rng), route_from(edit rng), land)
    if plan.halt is none { finished += 1 }
  }

  expect finished >= 93
}

test "no number makes the planner panic or hang" (size: F64, stride: F64, speed: F64, height: F64) {
  leg = Leg { hip: vec3(0.0, size / 4, 0.0), reach: size }
  creature = Creature { ..Creature.paired([leg]), stride, support: :feet_down(1) }
  _ = {
    walk(
      creature,
      Motion.rigid(300ms, seconds => Pose { position: vec3(speed * seconds, 0.0, 0.0) }, 50ms),
      _ => height,
    )
  } catch _ {
    return
  }
}
