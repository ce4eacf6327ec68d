import footfalls { Creature, Pose, Walk }
import vectors { vec3 }

import ./audits/walk_audit { audited }
import ./fixtures/zoo { biped, heading_east, level, ride_height, with_pairs }

// Expects each of the leader's steps to be followed after a delay, once the walk has settled.
fn expect_follows(plan: Walk, leader: Int, follower: Int, delay: Duration, slack: Duration = 0s) {
  settled = plan.footfalls_of(leader).filter(step => 10s <= step.lift <= 15s)
  expect plan.halt is none and settled.size >= 2
  for step in settled {
    expect plan.footfalls_of(follower).any(next => (next.lift - step.lift - delay).abs() <= slack)
  }
}

test "a wave runs from the tail to the head on each side" {
  plan = audited(with_pairs(8), 20s, (seconds, _) => heading_east(0.5 * seconds), level)
  for leg in 0..14 { expect_follows(plan, leg + 2, leg, 200ms) }
}

test "a wave runs the other way when the body backs up" {
  plan = audited(with_pairs(4), 20s, (seconds, _) => heading_east(-0.5 * seconds), level)
  for leg in 0..6 { expect_follows(plan, leg, leg + 2, 200ms) }
}

test "a wave crosses the body when it goes sideways" {
  crab = Creature { ..with_pairs(4), stride: 0.3 }
  plan = audited(
    crab,
    20s,
    (seconds, _) => Pose { position: vec3(0.0, 0.2 * seconds, ride_height) },
    level,
  )
  for pair in 0..4 { expect_follows(plan, 2 * pair + 1, 2 * pair, 200ms) }
}

test "the two sides step half a cycle apart, so that a slow walk doesn't limp" {
  // A cycle is a stride of 0.5 on the ground, and 200 ms in the air.
  plan =
    audited(each(biped(), with_pairs(3)), 20s, (seconds, _) => heading_east(0.5 * seconds), level)
  expect_follows(plan, 1, 0, 600ms, slack: 20ms)
}

test "the legs on the inside of a turn keep the rhythm with shorter steps" {
  plan = audited(with_pairs(3), 20s, (seconds, _) => {
    angle = seconds / 3
    Pose { position: vec3(1.5 * angle.sin(), -1.5 * angle.cos(), ride_height), heading: angle }
  }, level)

  inner = plan.footfalls_of(2)
  outer = plan.footfalls_of(3)
  expect plan.halt is none and (inner.size - outer.size).abs() <= 1
  expect (inner[9].to - inner[9].from).length() < (outer[9].to - outer[9].from).length() / 2
}
