// Odd creatures on odd journeys. Some can't get far, but whatever walk they get has to be sound.
import footfalls { Creature, Leg, Motion, Pose, Walk, walk }
import random
import vectors { vec3 }

import ./audits/walk_audit { audited }
import ./fixtures/dash { Dash }
import ./fixtures/oddities {
  Anatomy, Land, Wander, anatomy_from, creature_of, height_of, pose_on, tick_of, wander_from,
}
import ./fixtures/ranges { Level, Swerve }

fn duration_of(wander: Wander) -> Duration { 3s + 4s * wander.length }

fn audited_walk(anatomy: Anatomy, wander: Wander, land: Land) -> Walk {
  audited(
    creature_of(anatomy),
    duration_of(wander),
    (seconds, segment) => pose_on(wander, seconds, segment),
    point => height_of(land, point),
    tick: tick_of(wander),
    has_slivers: land.holes > 0 or land.cliff is not none,
  )
}

test "any walk keeps the rules" (anatomy: Anatomy, wander: Wander, land: Land) {
  set_time_limit(120s)
  _ = audited_walk(anatomy, wander, land)
}

// Few of those walks halt, so here the body goes faster and faster until it has to.
fn audited_dash(anatomy: Anatomy, wander: Wander, land: Land?) -> Walk {
  dash = Dash.gradual(anatomy, wander, land)
  audited(
    dash.creature,
    dash.duration,
    (seconds, segment) => dash.pose_at(seconds, segment),
    point => dash.height_at(point),
    dash.tick,
    dash.has_slivers(),
  )
}

test "any walk that's too fast halts for a true reason" (
  anatomy: Anatomy,
  wander: Wander,
  land: Land?,
) {
  set_time_limit(120s)
  _ = audited_dash(anatomy, wander, land)
}

test "a leg isn't said to wait for a neighbor that only lifted after its turn" {
  extras: [Level; 9] = [1, 0, 0, 0, 0, 0, 0, 0, 0]
  waits: List<(u8, u8)> = [(0, 2), (4, 3)]
  plan = audited_dash(
    Anatomy {
      leg_count: 8,
      extras,
      waits,
      stride: 0,
      swing: 0,
      margin: 0,
      joints: 0,
      center: [0, 0, 0],
    },
    Wander { speed: 2, turn: 0, sway: 4, bob: 0, bend: 0, tick: 2, length: 0 },
    Land { bumps: 2, holes: 0, cliff: none },
  )

  expect plan.halt?.obstacle is some(:needed_for_support(_))
}

// Its legs don't wait for each other, and a swing takes one tick.
fn quick_stepper(leg_count: Int, extra: Level) -> Anatomy {
  extras: [Level; 9] = [extra; 9]
  center: [Swerve; 3] = [0; 3]
  Anatomy { leg_count, extras, waits: [], stride: 0, swing: 0, margin: none, joints: 0, center }
}

test "a leg whose swing takes one tick lifts while it still has reach to spare" {
  wander = Wander { speed: 2, turn: 1, sway: 1, bob: 0, bend: 0, tick: 3, length: 0 }
  expect audited_dash(quick_stepper(1, 1), wander, none).halt is none
}

test "a leg whose last chance to lift was a whole swing ago is told what held it back" {
  wander = Wander { speed: 3, turn: -1, sway: 0, bob: 0, bend: 0, tick: 1, length: 0 }
  plan = audited_dash(quick_stepper(2, 0), wander, none)
  expect plan.halt?.obstacle is some(:needed_for_support(_))
}

// A planner that halted at once would keep every rule. Today, 95 of this sample finish.
test "most odd creatures get to the end of their journeys" {
  set_time_limit(120s)
  (bumps, holes) = each((0, 0), (4, 0), (2, 2))
  land = Land { bumps, holes, cliff: none }
  var rng = random.new(1), finished = 0
  for _ in 0..100 {
    plan = audited_walk(anatomy_from(edit rng), wander_from(edit rng), land)
    if plan.halt is none { finished += 1 }
  }

  expect finished >= 93
}

test "no number makes the planner panic or hang" (size: F64, stride: F64, speed: F64, height: F64) {
  leg = Leg { hip: vec3(0.0, size / 4, 0.0), reach: size }
  creature = Creature { ..Creature.paired([leg]), stride, support: :feet_down(1) }
  _ = {
    walk(
      creature,
      Motion.rigid(300ms, seconds => Pose { position: vec3(speed * seconds, 0.0, 0.0) }, 50ms),
      _ => height,
    )
  } catch _ {
    return
  }
}
