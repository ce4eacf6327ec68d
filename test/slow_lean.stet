// Plans walks for bodies that are very slow to lean, and may take as long as they like. Each has to
// be planned within 10 s.
import footfalls { Creature, Ground, Halt, Leeway, Leg, Motion, Pose, Vec2, walk_with_leeway }
import vectors { vec2, vec3 }

data TooSlow { taken: Duration }

fn leg_at(x: F64) -> Leg {
  Leg { hip: vec3(x, 0.04, 0.0), reach: 0.2, spread: vec2(0.0, 0.1) }
}

fn quadruped(margin: F64) -> Creature {
  Creature { ..Creature.paired([0.1, -0.1].map(x => leg_at(x))), support: :balanced(margin) }
}

fn cliff(point: Vec2) -> F64? {
  if point.x < 1.5 { 0.0 } else { none }
}

fn halt_of(creature: Creature, motion: Motion, ground: Ground, leeway: Leeway) -> Halt? {
  start = Clock.monotonic()
  plan = walk_with_leeway(creature, motion, ground, leeway)
  taken = Clock.monotonic() - start
  if taken > 10s { fail TooSlow { taken } }
  plan.halt
}

fn main() -> u8 {
  hexapod = Creature.paired([0.16, 0.0, -0.16].map(x => leg_at(x)))
  stroll = Motion.rigid(10s, seconds => Pose { position: vec3(0.1 * seconds, 0.0, 0.1) })
  dash = Motion.rigid(5s, seconds => Pose { position: vec3(seconds, 0.0, 0.1) })
  for longest_delay in [24h * 365, 1s * Int.max_value()] {
    for lean_speed in [1e-9, 1e-6, 1e-7, 1e-12] {
      Console.print("a delay of {longest_delay}, and a lean speed of {lean_speed}")
      leeway = Leeway { longest_delay, greatest_lean: 0.06, lean_speed }
      if halt_of(quadruped(0.02), stroll, _ => 0.0, leeway) is not none { return 1 }
      halt = halt_of(hexapod, dash, cliff, leeway) else return 1
      if not (1.488 <= halt.distance <= 1.56) { return 1 }
      _ = halt_of(quadruped(0.04), stroll, _ => 0.0, leeway)
    }
  }

  // These leans take many minutes each, but less than the hour, so the search tries them.
  Console.print("a lean speed of 1e-5")
  patient = Leeway { longest_delay: 24h, greatest_lean: 0.06, lean_speed: 1e-5 }
  _ = halt_of(quadruped(0.04), stroll, _ => 0.0, patient)
  0
}
