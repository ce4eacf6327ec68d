// How small a stone the search for a foothold is sure to find.
import footfalls { CannotStand, Creature, Leg, Motion, Vec2, Vec3, Walk, walk }
import vectors { vec2 }

import ./fixtures/zoo { robot_at }

// Its foot can be 0.1732 from under its hip.
const pogo = Creature {
  legs: [Leg { hip: Vec3.zero(), reach: 0.2 }],
  support: :feet_down(1),
  search_spacing: 0.02,
}

fn on_stone(creature: Creature, center: Vec2, width: F64) -> Walk {
  walk(creature, Motion.rigid(10ms, _ => robot_at(0.0)), point => {
    if (point - center).length() <= width / 2 { 0.0 } else { none }
  })
}

test "a stone that's only a little wider than the spacing may be missed" {
  expect on_stone(pogo, vec2(0.09, 0.095), 0.025) fails CannotStand(:no_foothold(0))
}

test "a stone that's 1.5 times as wide as the spacing is found wherever it's within reach" {
  for x in -79..=79 {
    for y in -79..=79 {
      center = vec2(F64(x), F64(y)) * 0.002
      if center.length() <= 0.158 { expect on_stone(pogo, center, 0.03).halt is none }
    }
  }
}

// The search goes out in rings from where the foot aims, which may be out of reach.
test "that holds for any spacing and any aim, up to the very edge of the reach" (
  spacing: u8?,
  aim: (i8, i8),
  bearing: u16,
  inset: u8,
) {
  search_spacing = spacing.map(count => 0.004 + 0.0008 * F64(count))
  leg = Leg { ..pogo.legs[0], spread: vec2(F64(aim.0), F64(aim.1)) * 0.002 }
  width = 1.5 * (search_spacing else (0.2 / 16))
  distance = (0.1732 - width / 2) * (1.0 - F64(inset) / 255)
  center = vec2(F64(bearing).cos(), F64(bearing).sin()) * distance
  expect on_stone(Creature { ..pogo, legs: [leg], search_spacing }, center, width).halt is none
}
