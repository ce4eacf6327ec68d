// Has a quadruped lean its way through ten minutes of motion, which has to be planned within 10 s.
import footfalls { Creature, Leeway, Leg, Motion, Pose, walk_with_leeway }
import vectors { vec2, vec3 }

fn main() -> u8 {
  legs = [0.1, -0.1].map(x => Leg { hip: vec3(x, 0.04, 0.0), reach: 0.2, spread: vec2(0.0, 0.1) })
  quadruped = Creature { ..Creature.paired(legs), support: :balanced(0.02) }
  leeway = Leeway { longest_delay: 20m, greatest_lean: 0.06 }

  start = Clock.monotonic()
  motion = Motion.rigid(10m, seconds => Pose { position: vec3(0.1 * seconds, 0.0, 0.1) })
  plan = walk_with_leeway(quadruped, motion, _ => 0.0, leeway)
  taken = Clock.monotonic() - start
  Console.print("{plan.footfalls().size} steps up to {plan.stop_time()}, planned in {taken}")

  is_at_end = plan.halt is none and plan.pose_at(0, 30m).position == vec3(60.0, 0.0, 0.1)
  if is_at_end and taken < 10s { 0 } else { 1 }
}
