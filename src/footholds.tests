import vectors { vec2, vec3 }

import ./creature { Creature, Leg }
import /tests/fixtures/pogo { gliding, pogo }

fn search(aim: Vec2, ground: Ground, creature: Creature = pogo) -> Vec3? {
  motion = gliding(0.0)
  nearest_foothold(Body.new(creature, motion), 0, 0, aim, ground, _ => true)
}

test "a foot goes where it aims if the ground there is solid" {
  expect search(vec2(1.0, 2.0), point => point.x) == vec3(1.0, 2.0, 1.0)
}

test "a foot that aims at a hole gets the nearest edge" {
  found = search(vec2(1.0, 0.0), point => if -2.0 < point.x < 2.0 { none } else { 0.0 })
  expect found is some(foot) and 2.0 <= foot.x < 2.32
}

test "a foot that aims too far gets the edge of its reach" {
  expect search(vec2(each(4.5, 1e9), 0.0), _ => 0.0) is some(foot) and 3.68 < foot.x <= 4.0
}

test "ground is found anywhere within reach, and nowhere else" {
  expect search(vec2(3.0, 0.0), point => if point.x < -3.6 { 0.0 } else { none }) is not none
  expect search(vec2(3.0, 0.0), point => if point.x < -4.0 { 0.0 } else { none }) is none
  expect search(vec2(0.0, 0.0), _ => -2.01) is none
}

fn pebble(point: Vec2) -> F64? {
  if (point - vec2(0.15, 0.0)).length() < 0.05 { 0.0 } else { none }
}

test "a finer search finds a smaller stone" {
  expect search(Vec2.zero(), pebble) is none
  expect search(Vec2.zero(), pebble, Creature { ..pogo, search_spacing: 0.05 }) is not none
}

test "a height that isn't finite is reported" {
  expect search(vec2(1.0, 2.0), _ => 0.0 / 0.0) fails BadGround { at: vec2(1.0, 2.0) }
}

test "a search ends, however long or short the leg is" {
  leg = Leg { hip: Vec3.zero(), reach: each(5e-324, F64.max_value()) }
  expect search(vec2(1.0, 0.0), _ => none, Creature { legs: [leg], stride: 1.0 }) is none
}
