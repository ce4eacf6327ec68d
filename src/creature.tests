import vectors { vec2, vec3 }

fn left_leg(x: F64, reach: F64 = 1.0) -> Leg {
  Leg { hip: vec3(x, 0.25, 0.0), reach, spread: vec2(0.0, 0.5) }
}

fn hexapod() -> Creature {
  Creature.paired([left_leg(1.0), left_leg(0.0), left_leg(-1.0)])
}

test "a paired leg has a mirrored twin" {
  expect hexapod().legs[0].rest() == vec3(1.0, 0.75, 0.0)
  expect hexapod().legs[1].rest() == vec3(1.0, -0.75, 0.0)
}

test "a paired leg waits for its twin and for the next legs on its side" {
  expect hexapod().neighbors().map(legs => legs.sorted())
    == [[1, 2], [0, 3], [0, 3, 4], [1, 2, 5], [2, 5], [3, 4]]
}

test "the stride and the step height follow the shortest leg unless they're given" {
  creature = Creature.paired([left_leg(1.0, reach: 8.0), left_leg(0.0, reach: 5.0)])
  expect creature.stride_or_default() == 2.5 and creature.step_height_or_default() == 0.5
  expect Creature { ..creature, stride: each(5.0, 50.0) }.step_height_or_default() == 1.0
  expect Creature { ..creature, step_height: 0.0 }.step_height_or_default() == 0.0
}

test "a length that's negative or isn't finite is refused" {
  bad = each(-1.0, F64.infinity(), 0.0 / 0.0)
  expect Creature { legs: [left_leg(0.0), left_leg(0.0, bad)] }.validate(1) fails :bad_leg(1)
  expect Creature { ..hexapod(), stride: bad }.validate(1) fails :bad_stride
  expect Creature { ..hexapod(), step_height: bad }.validate(1) fails :bad_step_height
  expect Creature { ..hexapod(), search_spacing: bad }.validate(1) fails :bad_search_spacing
  expect Creature { ..hexapod(), support: :balanced(bad) }.validate(1) fails :bad_support
}

test "a wait has to name two different legs" {
  (a, b) = each((0, 6), (6, 0), (-1, 0), (0, -1), (2, 2))
  expect Creature { ..hexapod(), waits: [(a, b)] }.validate(1) fails :bad_wait(a, b)
}

test "other descriptions that make no sense are refused" {
  hexapod().validate(1)
  expect Creature { legs: [] }.validate(1) fails :no_legs
  expect Creature { legs: [left_leg(F64.infinity())] }.validate(1) fails :bad_leg(0)
  expect Creature { ..hexapod(), stride: 0.0 }.validate(1) fails :bad_stride
  expect Creature { ..hexapod(), swing_time: 0s }.validate(1) fails :bad_swing_time
  expect Creature { ..hexapod(), support: :feet_down(-1) }.validate(1) fails :bad_support

  lopsided = Creature { ..hexapod(), center_of_mass: vec3(0.0, 0.0 / 0.0, 0.0) }
  expect lopsided.validate(1) fails :bad_center_of_mass

  stray = Leg { ..left_leg(0.0), segment: each(-1, 2) }
  expect Creature { legs: [stray] }.validate(2) fails :no_such_segment(0)
}
