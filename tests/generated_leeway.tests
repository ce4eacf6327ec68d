// Odd creatures that go faster and faster, with any leeway.
import footfalls { Creature, Leeway, Leg, Motion, Pose, Walk, walk_with_leeway }
import random
import vectors { vec3 }

import ./audits/leeway_audit { audited_with_leeway }
import ./fixtures/dash { Dash }
import ./fixtures/oddities { Anatomy, Land, Slack, Wander, anatomy_from, leeway_of, wander_from }
import ./fixtures/ranges { Level }

fn audited_dash(anatomy: Anatomy, wander: Wander, land: Land?, leeway: Leeway) -> Walk {
  dash = Dash.sudden(anatomy, wander, land)
  audited_with_leeway(
    dash.creature,
    dash.duration,
    (seconds, segment) => dash.pose_at(seconds, segment),
    point => dash.height_at(point),
    leeway,
    dash.tick,
    dash.has_slivers(),
  )
}

test "any walk that gives way keeps the rules" (
  anatomy: Anatomy,
  wander: Wander,
  land: Land?,
  slack: Slack,
) {
  set_time_limit(120s)
  _ = audited_dash(anatomy, wander, land, leeway_of(slack))
}

test "a leg that was held back in the last beat before a halt isn't said to lack a foothold" {
  extras: [Level; 9] = [3, 3, 3, 3, 3, 0, 0, 0, 0]
  waits: List<(u8, u8)> = [(3, 0), (2, 0)]
  plan = audited_dash(
    Anatomy {
      leg_count: 5,
      extras,
      waits,
      stride: 1,
      swing: 4,
      margin: 3,
      joints: 2,
      center: [1, 1, 1],
    },
    Wander { speed: 1, turn: 1, sway: 2, bob: 4, bend: 2, tick: 4, length: 2 },
    none,
    Leeway { longest_delay: 3s, easing_time: 3s },
  )

  expect plan.halt?.obstacle is some(:kept_waiting(_) | :needed_for_support(_))
}

test "a leg may halt a body by running out of reach at a corner between two ticks" {
  extras: [Level; 9] = [3, 0, 2, 0, 0, 0, 0, 0, 0]
  plan = audited_dash(
    Anatomy {
      leg_count: 4,
      extras,
      waits: [],
      stride: 0,
      swing: 4,
      margin: 2,
      joints: 0,
      center: [0, 0, 1],
    },
    Wander { speed: 0, turn: 3, sway: 1, bob: 3, bend: 0, tick: 1, length: 3 },
    none,
    Leeway { longest_delay: 333ms, easing_time: 0s, greatest_lean: 0.3 },
  )

  expect plan.halt is not none
}

// A planner that never gave way would keep every rule. Today, 27 of this sample finish with no
// leeway, and all of them with it.
test "most odd creatures get to the end of a dash if they may give way" {
  set_time_limit(120s)
  var rng = random.new(1), hurried = 0, finished = 0
  for _ in 0..100 {
    (anatomy, wander) = (anatomy_from(edit rng), wander_from(edit rng))
    leeway = Leeway { longest_delay: 1m, greatest_lean: 0.3 }
    if audited_dash(anatomy, wander, none, Leeway {}).halt is none { hurried += 1 }
    if audited_dash(anatomy, wander, none, leeway).halt is none { finished += 1 }
  }

  expect hurried < 40 and finished >= 98
}

test "no setting makes the planner panic or hang" (
  size: F64,
  speed: F64,
  easing_time: Duration,
  greatest_lean: F64,
  lean_speed: F64?,
) {
  legs = [size / 2, -size / 2].map(x => Leg { hip: vec3(x, size / 2, 0.0), reach: size })
  creature = Creature { ..Creature.paired(legs), support: :balanced(size / 10) }
  leeway = Leeway {
    longest_delay: 2s,
    easing_time: easing_time.abs(),
    greatest_lean: greatest_lean.abs(),
    lean_speed,
  }

  _ = {
    motion = Motion.rigid(1s, seconds => Pose { position: vec3(speed * seconds, 0.0, 0.0) }, 50ms)
    walk_with_leeway(creature, motion, _ => 0.0, leeway)
  } catch _ {
    return
  }
}
