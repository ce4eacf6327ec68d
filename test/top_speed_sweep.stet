// Has four creatures speed up to 1.5 m/s over as much as a minute, and an octopod run at a ditch
// that's up to 50 m away. Each has to get to the end.
import footfalls { Creature, Ground, Leeway, Leg, Motion, Pose, walk_with_leeway }
import vectors { vec2, vec3 }

fn with_legs_at(places: [F64]) -> Creature {
  Creature.paired(places.map(x => Leg {
    hip: vec3(x, 0.04, 0.0),
    reach: 0.2,
    spread: vec2(0.0, 0.1),
  }))
}

fn gets_there(creature: Creature, length: Duration, x_at: fn(F64) -> F64, ground: Ground) -> Bool {
  motion = Motion.rigid(length, seconds => Pose { position: vec3(x_at(seconds), 0.0, 0.1) })
  leeway = Leeway { longest_delay: 1h, greatest_lean: 0.06 }
  halt = walk_with_leeway(creature, motion, ground, leeway).halt else return true
  Console.print("{creature.legs.size} legs halt at {halt.time} of {length}: {halt.obstacle}")
  false
}

fn main() -> u8 {
  octopod = with_legs_at([0.24, 0.08, -0.08, -0.24])
  creatures = [
    octopod,
    Creature { ..with_legs_at([0.0]), support: :feet_down(1) },
    Creature { ..with_legs_at([0.1, -0.1]), support: :feet_down(2) },
    Creature { ..with_legs_at([0.16, 0.0, -0.16]), support: :feet_down(3) },
  ]

  var results = List<Bool>()
  for creature in creatures {
    for seconds in 5..=60 by 5 {
      results.push(gets_there(creature, 1s * seconds, t => 0.75 * t * t / F64(seconds), _ => 0.0))
    }
  }

  for edge in [5.0, 10.0, 15.0, 20.0, 30.0, 40.0, 50.0] {
    results.push(
      gets_there(
        octopod,
        1m,
        t => t - 1.0 + (-t).exp(),
        point => {
          if edge <= point.x <= edge + 0.25 { none } else { 0.0 }
        },
      )
    )
  }

  if results.has(false) { 1 } else { 0 }
}
