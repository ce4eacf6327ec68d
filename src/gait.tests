import vectors { vec3 }

import /tests/zoo { with_pairs }

// The phases are left and then right, for each pair from the head to the tail.
fn named(phases: [F64]) -> GaitKind { kind_of(with_pairs(phases.size / 2).legs, phases) }

test "the textbook gaits of two and four legs get their names" {
  expect named([0.0, 0.98]) == :hop
  expect named([0.0, 0.5]) == :alternating
  expect named([0.0, 0.5, 0.5, 0.0]) == :trot
  expect named([0.0, 0.5, 0.0, 0.5]) == :pace
  expect named([0.0, 0.0, 0.5, 0.5]) == :bound
  expect named([0.0, 0.5, 0.75, 0.25]) == :four_beat
}

test "the textbook gaits of six or more legs get their names" {
  expect named([0.0, 0.5, 0.5, 0.0, 0.0, 0.5]) == :tripod
  expect named([0.0, 0.67, 0.67, 0.33, 0.33, 0.0]) == :tetrapod
  expect named([0.0, 0.5, 0.83, 0.33, 0.67, 0.17]) == :wave
  expect named([0.0, 0.5, 0.5, 0.0, 0.0, 0.5, 0.5, 0.0]) == :alternating
}

test "a limp, an uneven wave and an odd leg have no name" {
  expect named([0.0, 0.3]) == :unnamed
  expect named([0.0, 0.5, 0.9, 0.4, 0.6, 0.1]) == :unnamed

  tail = Leg { hip: vec3(-1.0, 0.0, 0.0), reach: 1.0 }
  expect kind_of(with_pairs(1).legs + [tail], [0.0, 0.5, 0.25]) == :unnamed
}

test "the order in which the legs are listed doesn't matter" {
  legs = with_pairs(2).legs
  expect kind_of([legs[0], legs[3], legs[1], legs[2]], [0.0, 0.0, 0.5, 0.5]) == :trot
}
