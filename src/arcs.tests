import vectors { vec2, vec3 }

import ./creature { Creature, Leg }
import ./motion { Motion }
import ./pose { Pose }
import /tests/fixtures/pogo { gliding, pogo }

fn log_on_the_path(point: Vec2) -> F64? {
  if 0.5 < point.x < 1.5 { 1.0 } else { 0.0 }
}

test "an arc rises to clear what's in its way" {
  motion = gliding(0.0)
  body = Body.new(pogo, motion)
  from = vec3(-2.0, 0.0, 0.0)
  to = vec3(2.0, 0.0, 0.0)
  expect swing(body, 0, 0, from, to, _ => 0.0)?.height == 0.5

  step = swing(body, 0, 0, from, to, log_on_the_path) else panic("the log is low")
  point = step.arc(F64(each(0..=100)) / 100)
  expect log_on_the_path(point.xy()) is some(top) and point.z >= top
}

// Returns a step of length 4, from x = -2 to x = 2.
fn step_over(ground: Ground, step_height: F64 = 0.5) -> Footfall? {
  motion = gliding(0.0)
  from = vec3(-2.0, 0.0, try ground(vec2(-2.0, 0.0)))
  to = vec3(2.0, 0.0, try ground(vec2(2.0, 0.0)))
  creature = Creature { ..pogo, step_height }
  swing(Body.new(creature, motion), 0, 0, from, to, ground)
}

fn expect_clears(ground: Ground, step_height: F64 = 0.5) {
  step = step_over(ground, step_height) else panic("the ground is low")
  for count in 0..=2000 {
    point = step.arc(F64(count) / 2000)
    expect ground(point.xy()) is some(top) and point.z >= top
  }
}

test "an arc over level ground or a slope is plain" {
  (along, across) = each((0.0, 0.0), (0.25, 0.0), (-0.25, 0.0), (0.0, 1.0))
  step = step_over(point => along * point.x + across * point.y)
  expect step is some(found) and not found.is_steep and found.height == 0.5
}

test "a foot that's right against a kerb gets over it, however low it is" {
  height = each(1.0, 1e-6)
  expect_clears(point => if point.x <= -2.0 { 0.0 } else { height })
  expect_clears(point => if point.x < 2.0 { height } else { 0.0 })
}

test "a ridge is cleared, even if the points on both sides of it are equally high" {
  // The middle of the piece that runs from 16 to 17 thirty-seconds of the arc.
  flat = step_over(_ => 0.0) else panic("the ground is level")
  crest = flat.base(17.0 / 32).x / 2
  expect_clears(point => max(1.0 - (point.x - crest).abs(), 0.0), step_height: 0.0)
}

test "a low arc stays plain if it only has level ground and holes to cross" {
  step = step_over(point => if point.x.abs() < 1.0 or point.y > 0.0 { none } else { 0.0 }, 0.0)
  expect step is some(found) and not found.is_steep and found.height == 0.0
}

test "a wall that's just alongside isn't in the way" {
  gap = each(0.01, 0.0)
  step = step_over(point => if point.y.abs() > gap { 100.0 } else { 0.0 })
  expect step is some(found) and not found.is_steep and found.height == 0.5
}

test "a block that's a sixteenth of the step across is never missed" (x: u8, y: u8, turn: u8) {
  center = vec2(F64(x) / 64 - 2.0, (F64(y) - 128.0) / 700)
  axis = vec2((F64(turn) / 160).cos(), (F64(turn) / 160).sin())
  expect_clears(point => {
    offset = point - center
    if max(offset.dot(axis).abs(), offset.dot(axis.perpendicular()).abs()) <= 0.125 {
      1.0
    } else {
      0.0
    }
  })
}

test "a foot can't lift so late that the hip leaves it behind in the air" {
  motion = gliding(30.0)
  creature = Creature { ..pogo, step_height: 0.0 }
  body = Body.new(creature, motion)
  expect swing(body, 0, 0, vec3(-3.0, 0.0, 0.0), vec3(8.0, 0.0, 0.0), _ => 0.0) is not none
  expect swing(body, 0, 0, vec3(-4.0, 0.0, 0.0), vec3(8.0, 0.0, 0.0), _ => 0.0) is none
}

test "a step that's too long to measure is refused" {
  motion = Motion.rigid(10ms, seconds => Pose { position: vec3(2e156 * seconds, 0.0, 0.0) })
  creature = Creature { legs: [Leg { hip: Vec3.zero(), reach: 1e300 }], swing_time: 10ms }
  body = Body.new(Creature { ..creature, step_height: 0.0 }, motion)
  expect swing(body, 0, 0, Vec3.zero(), vec3(2e154, 0.0, 0.0), _ => none) is none
}
