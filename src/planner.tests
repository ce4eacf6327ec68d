import vectors { vec3 }

import ./creature { Creature }
import ./motion { Motion }
import ./pose { Pose }
import /tests/fixtures/zoo { biped, level, straight, with_pairs }

// Returns the steps in order, and the tick that the body got to.
fn run(creature: Creature, motion: Motion) -> (List<Footfall>, Int) {
  body = Body.new(creature, motion)
  var timeline = Timeline.new(first_feet(body, level), creature.waits)
  reached = advance(edit timeline, body, 0, level)
  (timeline.footfalls(), reached)
}

test "a body that stands still takes no steps" {
  expect run(with_pairs(3), straight(0.0, 2s)) == ([], 200)
}

test "a leg lifts when it's half a stride behind, and lands half a stride ahead" {
  (steps, reached) = run(biped(), straight(0.25, 10s))
  expect reached == 1000
  expect steps[0].lift == 1s and steps[0].land == 1.2s
  expect (steps[0].to - vec3(0.55, -0.7, 0.0)).length() < 0.003
}

fn first_lifts(creature: Creature) -> List<Duration> {
  run(creature, straight(1.0, 600ms)).0.map(step => step.lift)
}

test "a stretched leg waits for its neighbor to land" {
  hopper = Creature { ..biped(), support: :feet_down(0) }
  expect first_lifts(hopper) == [250ms, 450ms]
  expect first_lifts(Creature { ..hopper, waits: [] }) == [250ms, 250ms]
}

test "a lift is delayed while it would leave the body unsupported" {
  expect first_lifts(Creature { ..biped(), waits: [] }) == [250ms, 450ms]
}

test "a leg lifts before it's out of reach, even if its stride is longer" {
  (_, reached) =
    run(Creature { ..biped(), waits: [], support: :feet_down(0), stride: 9.0 }, straight(0.5, 10s))
  expect reached == 1000
}

test "a leg lifts for a jolt that only puts it out of reach for a tick" {
  // A hip can be 0.866 above its foot. The jolt comes too soon for a head start.
  motion = Motion.rigid(1s, seconds => Pose {
    position: vec3(0.0, 0.0, if 0.025 < seconds < 0.035 { 0.875 } else { 0.5 }),
  })

  (steps, reached) = run(Creature { ..biped(), waits: [], support: :feet_down(0) }, motion)
  expect reached == 100 and steps.map(step => step.lift) == [20ms, 20ms]
}

test "the body stops at the last tick that its legs can reach" {
  // Both feet have to stay down, and each can be the square root of 0.5 behind its hip.
  expect run(Creature { ..biped(), support: :feet_down(2) }, straight(1.0, 2s)) == ([], 70)
}

test "a creature has to be able to stand at the start" {
  motion = straight(1.0, 1s)
  hexapod = with_pairs(3)
  two_legs = with_pairs(1)
  expect first_feet(Body.new(two_legs, motion), level) fails CannotStand.unsupported
  expect first_feet(Body.new(hexapod, motion), point => if point.x > 0.5 {
    0.0
  } else {
    none
  }) fails CannotStand.no_foothold(4)
}
