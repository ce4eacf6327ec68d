// Has a quadruped lean its way through ten minutes of motion, which has to be planned within 10 s.
import footfalls { Leeway, walk_with_leeway }
import vectors { vec3 }

import /tests/fixtures/zoo { level, robot_motion, roomy, wary_quadruped }

fn main() -> u8 {
  leeway = Leeway { ..roomy, longest_delay: 20m }

  start = Clock.monotonic()
  plan = walk_with_leeway(wary_quadruped(), robot_motion(0.1, 10m), level, leeway)
  taken = Clock.monotonic() - start
  Console.print("{plan.footfalls().size} steps up to {plan.stop_time()}, planned in {taken}")

  is_at_end = plan.halt is none and plan.pose_at(0, 30m).position == vec3(60.0, 0.0, 0.1)
  if is_at_end and taken < 10s { 0 } else { 1 }
}
