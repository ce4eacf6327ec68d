// Plans walks for bodies that are very slow to lean, and may take as long as they like. Each has to
// be planned within 10 s.
import footfalls { Creature, Ground, Halt, Leeway, Motion, walk_with_leeway }

import /tests/fixtures/zoo { cliff, level, quadruped, robot, robot_motion, roomy, wary_quadruped }

data TooSlow { taken: Duration }

fn halt_of(creature: Creature, motion: Motion, ground: Ground, leeway: Leeway) -> Halt? {
  start = Clock.monotonic()
  plan = walk_with_leeway(creature, motion, ground, leeway)
  taken = Clock.monotonic() - start
  if taken > 10s { fail TooSlow { taken } }
  plan.halt
}

fn main() -> u8 {
  wide_margin = Creature { ..quadruped(), support: :balanced(0.04) }
  stroll = robot_motion(0.1, 10s)
  dash = robot_motion(1.0, 5s)
  for longest_delay in [24h * 365, 1s * Int.max_value()] {
    for lean_speed in [1e-9, 1e-6, 1e-7, 1e-12] {
      Console.print("a delay of {longest_delay}, and a lean speed of {lean_speed}")
      leeway = Leeway { ..roomy, longest_delay, lean_speed }
      if halt_of(wary_quadruped(), stroll, level, leeway) is not none { return 1 }
      halt = halt_of(robot(), dash, cliff, leeway) else return 1
      if not (1.488 <= halt.distance <= 1.56) { return 1 }
      _ = halt_of(wide_margin, stroll, level, leeway)
    }
  }

  // These leans take many minutes each, but less than the hour, so the search tries them.
  Console.print("a lean speed of 1e-5")
  all_day = Leeway { ..roomy, longest_delay: 24h, lean_speed: 1e-5 }
  _ = halt_of(wide_margin, stroll, level, all_day)
  0
}
