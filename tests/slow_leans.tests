// Bodies that are very slow to lean, and may take as long as they like.
import footfalls { Creature, Leeway }

import ./audit_leeway { audited_with_leeway }
import ./giving_way { cliff, roomy, wary_quadruped }
import ./zoo { level, quadruped, robot, robot_at }

const year = 24h * 365
const sluggish = Leeway { ..roomy, longest_delay: year, lean_speed: 1e-9 }

test "a quadruped that would take months to lean gets to the end without" {
  plan = audited_with_leeway(
    wary_quadruped(),
    10s,
    (seconds, _) => robot_at(0.1 * seconds),
    level,
    sluggish,
  )
  expect plan.halt is none
}

test "a hexapod that would take months to lean halts at a cliff" {
  plan = audited_with_leeway(robot(), 5s, (seconds, _) => robot_at(seconds), cliff, sluggish)
  expect plan.halt is some(halt) and 1.488 <= halt.distance <= 1.56
}

test "a quadruped that can't do without such a lean halts" {
  creature = Creature { ..quadruped(), support: :balanced(0.04) }
  plan =
    audited_with_leeway(creature, 10s, (seconds, _) => robot_at(0.1 * seconds), level, sluggish)
  expect plan.halt is not none and plan.stop_time() < 1h
}
