import footfalls { Pose, Vec2 }
import vectors { vec3 }

import ./audits/walk_audit { audited }
import ./fixtures/zoo { biped, eased, heading_east, level, ride_height, with_pairs }

test "a hexapod can set off at full speed" {
  speed = each(1.0, 1.25, 1.5)
  expect audited(with_pairs(3), 5s, (seconds, _) => heading_east(speed * seconds), level).halt
    is none
}

test "a quadruped that has to balance finds its way into a crawl, in any direction" {
  (x, y) = each((0.3, 0.0), (-0.3, 0.0), (0.0, 0.3))
  plan = audited(with_pairs(2), 15s, (seconds, _) => {
    Pose { position: vec3(x * eased(seconds), y * eased(seconds), ride_height) }
  }, level)

  expect plan.halt is none
}

test "a creature can stop, set off again and back up" {
  creature = each(biped(), with_pairs(2), with_pairs(3))
  expect audited(
    creature,
    15s,
    (seconds, _) => heading_east(0.2 * (seconds - seconds.sin())),
    level,
  ).halt is none
  expect audited(creature, 15s, (seconds, _) => heading_east(1.0 - (seconds / 2).cos()), level).halt
    is none
}

test "a creature can turn on the spot" {
  creature = each(biped(), with_pairs(2), with_pairs(3))
  plan = audited(
    creature,
    10s,
    (seconds, _) => Pose { ..heading_east(0.0), heading: seconds / 2 },
    level,
  )
  expect plan.halt is none
}

fn ditch(point: Vec2) -> F64? {
  if 2.0 < point.x < 2.6 { none } else { 0.0 }
}

fn stones(point: Vec2) -> F64? {
  if (7 * point.x).sin() * (6 * point.y + point.x).sin() > 0.3 { 0.1 * point.x.sin() } else { none }
}

test "a ditch that's wider than a stride is crossed, and so are stepping stones" {
  creature = each(biped(), with_pairs(2), with_pairs(3))
  expect audited(creature, 15s, (seconds, _) => heading_east(0.3 * eased(seconds)), ditch).halt
    is none
  expect audited(creature, 15s, (seconds, _) => heading_east(0.3 * eased(seconds)), stones).halt
    is none
}

test "a pitched body climbs stairs" {
  plan = audited(
    with_pairs(3),
    10s,
    (seconds, _) => {
      Pose { position: vec3(0.5 * seconds, 0.0, 0.4 + 0.15 * seconds), pitch: 0.29 }
    },
    point => 0.15 * (point.x / 0.5).floor(),
  )

  expect plan.halt is none and plan.foot_at(0, 10s).z >= 1.5
}
