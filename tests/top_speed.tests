// Creatures that have run near their top speed for a while before they have to give way.
import footfalls { Creature, Leeway, Motion, walk_with_leeway }

import ./audits/leeway_audit { audited_with_leeway }
import ./fixtures/ranges { Level }
import ./fixtures/zoo { eased, level, patient, quadruped, robot, robot_at, robot_leg, roomy }

// The robot's legs, in pairs that are 0.16 apart.
fn with_robot_legs(pairs: Int) -> Creature {
  Creature.paired(List.filled_by(pairs, pair => robot_leg(0.08 * F64(pairs - 1 - 2 * pair))))
}

test "an octopod that speeds up past its top speed slows down, and gets to the end" {
  plan = audited_with_leeway(with_robot_legs(4), 20s, (seconds, _) => {
    robot_at(0.0375 * seconds * seconds)
  }, level, roomy)

  expect plan.halt is none and plan.pose_at(0, plan.stop_time()) == robot_at(15.0)
}

test "so does a creature that only keeps some feet down" {
  creature = each(
    Creature { ..with_robot_legs(1), support: :feet_down(1) },
    Creature { ..quadruped(), support: :feet_down(2) },
    Creature { ..robot(), support: :feet_down(3) },
  )

  plan = audited_with_leeway(creature, 20s, (seconds, _) => {
    robot_at(0.75 * seconds * seconds / 20)
  }, level, patient)

  expect plan.halt is none
}

test "an octopod in a steady run slows down for a ditch" {
  set_time_limit(120s)
  plan = audited_with_leeway(
    with_robot_legs(4),
    60s,
    (seconds, _) => robot_at(eased(seconds)),
    point => {
      if 10.0 <= point.x <= 10.25 { none } else { 0.0 }
    },
    patient,
  )

  expect plan.halt is none
}

data Runner { pairs: Level, keeps_balance: Bool, stride: Level, swing: Level }

// The speed grows evenly, or else holds near the top until a last burst.
data Sprint { length: Level, is_steady: Bool, speed: Level }

// Any of these creatures can walk on a bare floor if it's slow enough, so none may halt.
test "a creature that may slow down gets to the end of any run on a bare floor" (
  runner: Runner,
  sprint: Sprint,
  easing: Level,
) {
  set_time_limit(120s)
  pairs = runner.pairs + 1
  creature = Creature {
    ..with_robot_legs(pairs),
    support: if runner.keeps_balance and pairs > 1 { :balanced(0.0) } else { :feet_down(pairs) },
    stride: 0.05 + 0.05 * F64(runner.stride),
    swing_time: 120ms + 40ms * runner.swing,
  }

  // The legs can cover about 0.2 in a swing, and the run is measured in swings.
  length = 60 + 30 * sprint.length
  speed = 0.16 + 0.02 * F64(sprint.speed)
  motion = Motion.rigid(creature.swing_time * length, seconds => {
    swings = seconds / creature.swing_time.float_seconds()
    burst = max(swings - F64(length - 10), 0.0)
    robot_at(
      speed
        * if sprint.is_steady {
          5 * eased(swings / 5) + burst
        } else {
          0.75 * swings * swings / F64(length)
        }
    )
  }, 40ms)

  leeway = Leeway { longest_delay: 1h, easing_time: [500ms, 0s, 100ms, 2s, 10s][easing] }
  expect walk_with_leeway(creature, motion, level, leeway).halt is none
}
