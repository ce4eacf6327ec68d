import vectors { vec2, vec3 }

import ./creature { Creature, Leg }
import ./motion { Motion, Pose }

// One leg, whose hip is 3 above the ground. So it reaches 4 to any side.
const pogo = Creature { legs: [Leg { hip: vec3(0.0, 0.0, 0.0), reach: 5.0 }], step_height: 0.5 }

fn gliding(speed: F64) -> Motion {
  Motion.rigid(1s, seconds => Pose { position: vec3(speed * seconds, 0.0, 3.0) })
}

fn search(aim: Vec2, ground: Ground, creature: Creature = pogo) -> Vec3? {
  motion = gliding(0.0)
  nearest_foothold(Body.new(creature, motion), 0, 0, aim, ground, _ => true)
}

test "a foot goes where it aims if the ground there is solid" {
  expect search(vec2(1.0, 2.0), point => point.x) == vec3(1.0, 2.0, 1.0)
}

test "a foot that aims at a hole gets the nearest edge" {
  found = search(vec2(1.0, 0.0), point => if -2.0 < point.x < 2.0 { none } else { 0.0 })
  expect found is some(foot) and 2.0 <= foot.x < 2.32
}

test "a foot that aims too far gets the edge of its reach" {
  expect search(vec2(each(4.5, 1e9), 0.0), _ => 0.0) is some(foot) and 3.68 < foot.x <= 4.0
}

test "ground is found anywhere within reach, and nowhere else" {
  expect search(vec2(3.0, 0.0), point => if point.x < -3.6 { 0.0 } else { none }) is not none
  expect search(vec2(3.0, 0.0), point => if point.x < -4.0 { 0.0 } else { none }) is none
  expect search(vec2(0.0, 0.0), _ => -2.01) is none
}

fn pebble(point: Vec2) -> F64? {
  if (point - vec2(0.15, 0.0)).length() < 0.05 { 0.0 } else { none }
}

test "a finer search finds a smaller stone" {
  expect search(Vec2.zero(), pebble) is none
  expect search(Vec2.zero(), pebble, Creature { ..pogo, search_spacing: 0.05 }) is not none
}

test "a height that isn't finite is reported" {
  expect search(vec2(1.0, 2.0), _ => 0.0 / 0.0) fails BadGround { at: vec2(1.0, 2.0) }
}

fn log_on_the_path(point: Vec2) -> F64? {
  if 0.5 < point.x < 1.5 { 1.0 } else { 0.0 }
}

test "an arc rises to clear what's in its way" {
  motion = gliding(0.0)
  body = Body.new(pogo, motion)
  from = vec3(-2.0, 0.0, 0.0)
  to = vec3(2.0, 0.0, 0.0)
  expect swing(body, 0, 0, from, to, _ => 0.0)?.height == 0.5

  step = swing(body, 0, 0, from, to, log_on_the_path) else panic("the log is low")
  point = step.arc(F64(each(0..=100)) / 100)
  expect log_on_the_path(point.xy()) is some(top) and point.z >= top
}

// Returns a step of length 4, from x = -2 to x = 2.
fn step_over(ground: Ground, step_height: F64 = 0.5) -> Footfall? {
  motion = gliding(0.0)
  from = vec3(-2.0, 0.0, try ground(vec2(-2.0, 0.0)))
  to = vec3(2.0, 0.0, try ground(vec2(2.0, 0.0)))
  creature = Creature { ..pogo, step_height }
  swing(Body.new(creature, motion), 0, 0, from, to, ground)
}

fn expect_clears(ground: Ground, step_height: F64 = 0.5) {
  step = step_over(ground, step_height) else panic("the ground is low")
  for count in 0..=2000 {
    point = step.arc(F64(count) / 2000)
    expect ground(point.xy()) is some(top) and point.z >= top
  }
}

test "an arc over level ground or a slope is plain" {
  (along, across) = each((0.0, 0.0), (0.25, 0.0), (-0.25, 0.0), (0.0, 1.0))
  step = step_over(point => along * point.x + across * point.y)
  expect step is some(found) and not found.is_steep and found.height == 0.5
}

test "a foot that's right against a kerb gets over it, however low it is" {
  height = each(1.0, 1e-6)
  expect_clears(point => if point.x <= -2.0 { 0.0 } else { height })
  expect_clears(point => if point.x < 2.0 { height } else { 0.0 })
}

test "a ridge is cleared, even if the points on both sides of it are equally high" {
  // The middle of the piece that runs from 16 to 17 thirty-seconds of the arc.
  flat = step_over(_ => 0.0) else panic("the ground is level")
  crest = flat.base(17.0 / 32).x / 2
  expect_clears(point => max(1.0 - (point.x - crest).abs(), 0.0), step_height: 0.0)
}

test "a low arc stays plain if it only has level ground and holes to cross" {
  step = step_over(point => if point.x.abs() < 1.0 or point.y > 0.0 { none } else { 0.0 }, 0.0)
  expect step is some(found) and not found.is_steep and found.height == 0.0
}

test "a wall that's just alongside isn't in the way" {
  gap = each(0.01, 0.0)
  step = step_over(point => if point.y.abs() > gap { 100.0 } else { 0.0 })
  expect step is some(found) and not found.is_steep and found.height == 0.5
}

test "a block that's a sixteenth of the step across is never missed" (x: u8, y: u8, turn: u8) {
  center = vec2(F64(x) / 64 - 2.0, (F64(y) - 128.0) / 700)
  axis = vec2((F64(turn) / 160).cos(), (F64(turn) / 160).sin())
  expect_clears(point => {
    offset = point - center
    if max(offset.dot(axis).abs(), offset.dot(axis.perpendicular()).abs()) <= 0.125 {
      1.0
    } else {
      0.0
    }
  })
}

test "a foot can't lift so late that the hip leaves it behind in the air" {
  motion = gliding(30.0)
  creature = Creature { ..pogo, step_height: 0.0 }
  body = Body.new(creature, motion)
  expect swing(body, 0, 0, vec3(-3.0, 0.0, 0.0), vec3(8.0, 0.0, 0.0), _ => 0.0) is not none
  expect swing(body, 0, 0, vec3(-4.0, 0.0, 0.0), vec3(8.0, 0.0, 0.0), _ => 0.0) is none
}

test "a search ends, however long or short the leg is" {
  leg = Leg { hip: Vec3.zero(), reach: each(5e-324, F64.max_value()) }
  expect search(vec2(1.0, 0.0), _ => none, Creature { legs: [leg], stride: 1.0 }) is none
}

test "a step that's too long to measure is refused" {
  motion = Motion.rigid(10ms, seconds => Pose { position: vec3(2e156 * seconds, 0.0, 0.0) })
  creature = Creature { legs: [Leg { hip: Vec3.zero(), reach: 1e300 }], swing_time: 10ms }
  body = Body.new(Creature { ..creature, step_height: 0.0 }, motion)
  expect swing(body, 0, 0, Vec3.zero(), vec3(2e154, 0.0, 0.0), _ => none) is none
}
