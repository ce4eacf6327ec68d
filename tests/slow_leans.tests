// Bodies that are very slow to lean, and may take as long as they like.
import footfalls { Creature, Leeway, Motion, walk_with_leeway }

import ./audits/leeway_audit { audited_with_leeway }
import ./fixtures/ranges { Level }
import ./fixtures/zoo { cliff, level, quadruped, robot, robot_at, roomy, wary_quadruped }

const year = 24h * 365
const sluggish = Leeway { ..roomy, longest_delay: year, lean_speed: 1e-9 }

test "a quadruped that would take months to lean gets to the end without" {
  plan = audited_with_leeway(
    wary_quadruped(),
    10s,
    (seconds, _) => robot_at(0.1 * seconds),
    level,
    sluggish,
  )
  expect plan.halt is none
}

test "a hexapod that would take months to lean halts at a cliff" {
  plan = audited_with_leeway(robot(), 5s, (seconds, _) => robot_at(seconds), cliff, sluggish)
  expect plan.halt is some(halt) and 1.488 <= halt.distance <= 1.56
}

test "a quadruped that can't do without such a lean halts" {
  creature = Creature { ..quadruped(), support: :balanced(0.04) }
  plan =
    audited_with_leeway(creature, 10s, (seconds, _) => robot_at(0.1 * seconds), level, sluggish)
  expect plan.halt is not none and plan.stop_time() < 1h
}

type LeanDigits = Int where 0 <= it <= 15

// Every tick costs time and memory, so a body may only be late by a few leans of an hour each.
test "however slow the lean and long the delay, a short motion gets a walk of a few hours at most" (
  digits: LeanDigits,
  delay: Level,
  margin: Level,
  easing: Level,
  has_cliff: Bool,
) {
  set_time_limit(120s)
  creature = Creature { ..quadruped(), support: :balanced(0.01 * F64(margin)) }
  motion = Motion.rigid(2s, seconds => robot_at(0.1 * seconds), 200ms)
  plan = walk_with_leeway(
    creature,
    motion,
    point => {
      if has_cliff and point.x > 0.2 { none } else { 0.0 }
    },
    Leeway {
      longest_delay: [1s * Int.max_value(), year * 1000, year, 24h, 1h][delay],
      easing_time: [500ms, 0s, 1m, 24h, year][easing],
      greatest_lean: 0.06,
      lean_speed: F64(10).powi(-digits),
    },
  )

  expect plan.stop_time() < 12h
}
