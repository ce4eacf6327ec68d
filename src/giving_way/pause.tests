import vectors { vec2, vec3 }

import ../motion { Motion }
import ../pose { Pose }

// A tick is a second and a swing takes one, so each end of a pause is 12 s long.
fn pauses_of(pose_at: fn(F64) -> Pose) -> Pauses {
  Pauses.of(Motion.rigid(100s, pose_at, 1s).route, 1, 1.0)
}

fn holding(from: F64, until: F64) -> Pauses {
  pauses_of(seconds => Pose {
    position: vec3(min(seconds, from) + max(seconds - until, 0.0), 0.0, 0.0),
  })
}

fn phases_of(pauses: Pauses, seconds: [Int]) -> List<Phase> {
  seconds.map(second => pauses.phase_at(second * whole_tick))
}

test "a pause has a rest between its two ends" {
  pauses = holding(10.0, 70.0)
  start: Phase = :stirring(10 * whole_tick)
  end: Phase = :stirring(58 * whole_tick)
  expect phases_of(pauses, [9, 10, 21, 22, 57, 58, 69, 70])
    == [:moving, start, start, :resting, :resting, end, end, :moving]
  expect pauses.earliest_start(57 * whole_tick) == 0
  expect pauses.earliest_start(each(58, 100) * whole_tick) == 58 * whole_tick
}

test "a leg takes two steps at either end of a pause, none in its rest and any number outside it" {
  pauses = holding(10.0, 70.0)
  (second, start) = each((21, 10), (69, 58))
  for taken in 0..=2 {
    allows = pauses.allows_step(second * whole_tick, since => {
      if since == start * whole_tick { taken } else { 9 }
    })

    expect allows == (taken < 2)
  }

  expect not pauses.allows_step(22 * whole_tick, _ => 0)
  expect pauses.allows_step(70 * whole_tick, _ => 9)
}

test "the local rules may take over anywhere, but from a body that leans in a rest" {
  (second, is_rest) = each((9, false), (21, false), (22, true), (58, false))
  pauses = holding(10.0, 70.0)
  upright = Mark { moment: second * whole_tick, lean: Vec2.zero() }
  expect pauses.must_rest(upright.moment) == is_rest and pauses.allows_hand_over(upright)
  expect pauses.allows_hand_over(Mark { ..upright, lean: vec2(0.0, 0.01) }) != is_rest
}

test "a motion that begins with a pause begins with a rest" {
  expect phases_of(holding(0.0, 13.0), [0, 1]) == [:resting, :stirring(whole_tick)]
}

test "a short pause has no rest, and a very short one doesn't count" {
  expect holding(10.0, 34.0).phase_at(each(10..34) * whole_tick) == :stirring(10 * whole_tick)
  expect holding(10.0, 13.0).changes.is_empty()
}

test "a body that only rises or turns isn't in a pause" {
  expect pauses_of(seconds => Pose { position: vec3(0.0, 0.0, seconds / 100) }).changes.is_empty()
  expect pauses_of(seconds => Pose { position: vec3(0.0, 0.0, 0.0), roll: seconds / 100 }).changes
    .is_empty()
}
