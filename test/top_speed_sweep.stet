// Has four creatures speed up to 1.5 m/s over as much as a minute, and an octopod run at a ditch
// that's up to 50 m away. Each has to get to the end.
import footfalls { Creature, Ground, Motion, walk_with_leeway }

import /tests/fixtures/zoo { eased, level, patient, quadruped, robot, robot_at, with_legs_at }

fn gets_there(creature: Creature, length: Duration, x_at: fn(F64) -> F64, ground: Ground) -> Bool {
  motion = Motion.rigid(length, seconds => robot_at(x_at(seconds)))
  halt = walk_with_leeway(creature, motion, ground, patient).halt else return true
  Console.print("{creature.legs.size} legs halt at {halt.time} of {length}: {halt.obstacle}")
  false
}

fn main() -> u8 {
  octopod = with_legs_at([0.24, 0.08, -0.08, -0.24])
  creatures = [
    octopod,
    Creature { ..with_legs_at([0.0]), support: :feet_down(1) },
    Creature { ..quadruped(), support: :feet_down(2) },
    Creature { ..robot(), support: :feet_down(3) },
  ]

  var results = List<Bool>()
  for creature in creatures {
    for seconds in 5..=60 by 5 {
      results.push(gets_there(creature, 1s * seconds, t => 0.75 * t * t / F64(seconds), level))
    }
  }

  for edge in [5.0, 10.0, 15.0, 20.0, 30.0, 40.0, 50.0] {
    results.push(gets_there(octopod, 1m, eased, point => {
      if edge <= point.x <= edge + 0.25 { none } else { 0.0 }
    }))
  }

  if results.has(false) { 1 } else { 0 }
}
