// Creatures that have run near their top speed for a while before they have to give way.
import footfalls { Creature, Leeway }

import ./audit_leeway { audited_with_leeway }
import ./giving_way { roomy }
import ./zoo { eased, level, quadruped, robot, robot_at, robot_leg }

const patient = Leeway { ..roomy, longest_delay: 1h }

// The robot's legs, in pairs that are 0.16 apart.
fn with_robot_legs(pairs: Int) -> Creature {
  Creature.paired(List.filled_by(pairs, pair => robot_leg(0.08 * F64(pairs - 1 - 2 * pair))))
}

test "an octopod that speeds up past its top speed slows down, and gets to the end" {
  plan = audited_with_leeway(with_robot_legs(4), 20s, (seconds, _) => {
    robot_at(0.0375 * seconds * seconds)
  }, level, roomy)

  expect plan.halt is none and plan.pose_at(0, plan.stop_time()) == robot_at(15.0)
}

test "so does a creature that only keeps some feet down" {
  creature = each(
    Creature { ..with_robot_legs(1), support: :feet_down(1) },
    Creature { ..quadruped(), support: :feet_down(2) },
    Creature { ..robot(), support: :feet_down(3) },
  )

  plan = audited_with_leeway(creature, 20s, (seconds, _) => {
    robot_at(0.75 * seconds * seconds / 20)
  }, level, patient)

  expect plan.halt is none
}

test "an octopod in a steady run slows down for a ditch" {
  set_time_limit(120s)
  plan = audited_with_leeway(
    with_robot_legs(4),
    60s,
    (seconds, _) => robot_at(eased(seconds)),
    point => {
      if 10.0 <= point.x <= 10.25 { none } else { 0.0 }
    },
    patient,
  )

  expect plan.halt is none
}
