// A body that's late passes its motion's samples between ticks. If the route bends at one, the body
// doesn't move straight from tick to tick, and the rules have to hold all the same.
import footfalls { Creature }

import ./audits/geometry { is_supported, placed }
import ./audits/leeway_audit { audited_with_leeway }
import ./fixtures/ranges { Notch }
import ./fixtures/zoo { level, quadruped, robot, roomy, zigzag }

test "reach and support hold between ticks, in the poses that a walk gives" (
  is_hexapod: Bool,
  speed: Notch,
  width: Notch,
  margin: Notch,
) {
  set_time_limit(120s)
  legs = if is_hexapod { robot() } else { quadruped() }
  creature = Creature { ..legs, support: :balanced(0.004 * F64(margin)) }
  plan = audited_with_leeway(
    creature,
    2s,
    (seconds, _) => zigzag(seconds, 0.2 * F64(speed), 0.02 * F64(width)),
    level,
    roomy,
    tick: 100ms,
  )

  for count in 0..plan.stop_time() / 3ms {
    time = 3ms * count
    pose = plan.pose_at(0, time)
    expect is_supported(creature, plan, [pose], time)
    for index, leg in creature.legs {
      expect (plan.foot_at(index, time) - placed(pose, leg.hip)).length() <= leg.reach + 1e-9
    }
  }
}
