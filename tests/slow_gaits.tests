// In a slow walk, a swing is so small a share of the cycle that steps which follow one another have
// nearly the same phase.
import footfalls { Creature, GaitKind, Leg, Motion, Support, walk }

import ./audits/walk_audit { audited }
import ./fixtures/ranges { Pairs }
import ./fixtures/zoo { level, quadruped, robot, robot_at, robot_leg }

// The name that all of a steady walk's gaits have.
fn name_at(creature: Creature, speed: F64, duration: Duration = 60s) -> GaitKind {
  segments = (creature.legs.map(leg => leg.segment).max() else 0) + 1
  motion = Motion.segmented(segments, duration, (seconds, segment) => {
    robot_at(speed * seconds - 0.16 * F64(segment))
  })

  plan = walk(creature, motion, level)
  last = plan.gaits.last() else panic("it has no gait")
  expect plan.halt is none and plan.gaits.all(gait => gait.kind == last.kind)
  last.kind
}

test "a hexapod's wave is still a wave when it's slow, or its swing is quick" {
  expect name_at(robot(), each(0.035, 0.02)) == :wave
  expect name_at(Creature { ..robot(), swing_time: 50ms }, 0.1, 20s) == :wave
}

test "a crawling quadruped has four beats" { expect name_at(quadruped(), 0.02) == :four_beat }

test "a slow centipede walks in waves" {
  centipede = Creature.paired(List.filled_by(20, segment => Leg { ..robot_leg(0.0), segment }))
  expect name_at(centipede, 0.025, 120s) == :wave
}

test "a hind pair that's followed at once by the front pair isn't a hop" {
  creature = Creature { ..quadruped(), support: :feet_down(2), waits: [(0, 2), (1, 3)] }
  expect name_at(creature, each(0.1, 0.02)) == :unnamed
}

test "a slow pace and a slow hop keep their names" {
  pacer = Creature { ..quadruped(), support: :feet_down(2), waits: [(0, 1), (2, 3)] }
  expect name_at(pacer, 0.02) == :pace
  expect name_at(Creature { ..quadruped(), support: :feet_down(0), waits: [] }, 0.02) == :hop
}

type Slowness = Int where 0 <= it <= 5

// `dropped` takes away some of the usual waits, and `added` makes other legs wait.
data Habits { pairs: Pairs, dropped: [Bool; 10], added: List<(u8, u8)>, feet_down: u8 }

fn creature_with(habits: Habits) -> Creature {
  count = 2 * habits.pairs
  usual = Creature.paired(List.filled_by(habits.pairs, pair => robot_leg(-0.16 * F64(pair))))
  var waits = habits.added.map(((a, b)) => (Int(a) % count, Int(b) % count))
  for index, wait in usual.waits {
    if not habits.dropped[index] { waits.push(wait) }
  }

  support: Support = :feet_down(Int(habits.feet_down) % count)
  Creature { ..usual, waits: waits.filter(((a, b)) => a != b), support }
}

test "legs that are said to step together do, at any speed" (habits: Habits, slowness: Slowness) {
  set_time_limit(120s)
  slowdown = 2.pow(slowness)
  _ = audited(
    creature_with(habits),
    3s * slowdown,
    (seconds, _) => robot_at(0.25 * seconds / F64(slowdown)),
    level,
    tick: 50ms,
  )
}
