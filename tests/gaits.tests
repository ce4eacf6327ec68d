import footfalls { Creature, GaitKind, Leg, Pose, Walk }
import vectors { vec2, vec3 }

import ./audits/walk_audit { audited }
import ./fixtures/zoo {
  biped, centipede, eased, heading_east, level, ride_height, robot_at, with_pairs,
}

fn cruise(creature: Creature, speed: F64) -> Walk {
  plan = audited(creature, 20s, (seconds, _) => heading_east(speed * eased(seconds)), level)
  expect plan.halt is none
  plan
}

// The name of the gait that a creature settles into.
fn settled(creature: Creature, speed: F64) -> GaitKind? {
  cruise(creature, speed).gaits.last()?.kind
}

test "a hexapod goes from a wave to a tripod as it speeds up" {
  expect settled(with_pairs(3), 0.4) == :wave
  expect settled(with_pairs(3), 1.25) == :tetrapod
  expect settled(with_pairs(3), 2.5) == :tripod
}

test "a quadruped's gait depends on its speed, its support and its waits" {
  nimble = Creature { ..with_pairs(2), support: :feet_down(2) }
  expect settled(with_pairs(2), 0.5) == :four_beat
  expect settled(nimble, 2.5) == :trot
  expect settled(Creature { ..nimble, waits: [(0, 1), (2, 3)] }, 1.0) == :pace
  expect settled(Creature { ..nimble, waits: [(0, 2), (1, 3)] }, 2.5) == :bound
}

test "two legs alternate, and one hops" {
  pogo = Creature { legs: [Leg { hip: vec3(0.0, 0.0, 0.0), reach: 1.0 }], support: :feet_down(0) }
  expect settled(biped(), 1.0) == :alternating
  expect settled(pogo, 1.0) == :hop
}

test "a gait gives its period, its phases and its duty factor" {
  // A cycle is a stride of 0.5 on the ground, and 200 ms in the air.
  plan = audited(with_pairs(3), 20s, (seconds, _) => heading_east(0.5 * seconds), level)
  gait = plan.gaits.last() else panic("it has no gait")
  expect (gait.period - 1.2s).abs() <= 10ms and (gait.duty_factor - 5.0 / 6).abs() < 0.01
  expect gait.until - gait.from > 10s
  for leg, sixths in [0, 3, 5, 2, 4, 1] { expect (gait.phases[leg] - F64(sixths) / 6).abs() < 0.02 }
}

test "a change of speed gives one gait and then another" {
  plan = audited(with_pairs(3), 20s, (seconds, _) => {
    heading_east(0.4 * seconds + 2.1 * eased(max(seconds - 12.0, 0.0)))
  }, level)

  expect plan.gaits.first()?.kind == :wave and plan.gaits.last()?.kind == :tripod
}

// Each leg points outward from the center, and waits for the two beside it.
fn round_hexapod() -> Creature {
  outward = [(1.0, 0.0), (0.5, 0.866), (-0.5, 0.866), (-1.0, 0.0), (-0.5, -0.866), (0.5, -0.866)]
  Creature {
    legs: outward.map(((x, y)) => {
      Leg { hip: vec3(x, y, 0.0) * 0.08, reach: 0.2, spread: vec2(x, y) * 0.06 }
    }),
    waits: List.filled_by(6, leg => (leg, (leg + 1) % 6)),
  }
}

test "a round hexapod walks on tripods, but its gait has no name" {
  plan = audited(round_hexapod(), 10s, (seconds, _) => robot_at(0.5 * eased(seconds)), level)
  expect plan.halt is none
  expect plan.gaits.map(gait => (gait.kind, gait.from, gait.until)) == [(:unnamed, 2.98s, 9.96s)]

  // Phases go round, so 0.99 is near 0.
  for leg, phase in plan.gaits[0].phases {
    offset = phase - 0.5 * F64(leg % 2)
    expect (offset - offset.round()).abs() <= 0.06
  }
}

test "standing still isn't a gait" { expect cruise(with_pairs(3), 0.0).gaits.is_empty() }

test "forty legs on a body that bends walk in waves" {
  set_time_limit(120s)
  plan = audited(centipede(), 16s, (seconds, segment) => {
    angle = (0.6 * seconds - 0.8 * F64(segment)) / 6
    Pose { position: vec3(6 * angle.sin(), -6 * angle.cos(), ride_height), heading: angle }
  }, level, tick: 25ms)

  expect plan.halt is none and plan.gaits.last()?.kind == :wave
}
