// Checks a finished walk against the rules in NOTES.md. It uses only what a caller can see, and
// none of the planner's own geometry.
import footfalls { Creature, Footfall, Gait, GaitKind, Ground, Motion, Pose, Vec3, Walk, walk }
import math { tau }
import vectors { vec2 }

import ./geometry { is_supported, placed }
import ./halt_audit { expect_true_halt }

// The audit and the planner round differently, so their lengths may differ by this share.
const rounding = 1e-12

// NOTES.md lets a foot be inside the ground by this share of the step's length, for rounding.
pub const graze = 1e-9

// Plans a walk, and expects it to keep every rule until well after the body has stopped. If the
// ground `has_slivers`, an arc may go through those that README.md says are too thin to be found.
pub fn audited(
  creature: Creature,
  duration: Duration,
  pose_at: pure fn(F64, Int) -> Pose,
  ground: Ground,
  tick: Duration = 10ms,
  has_slivers: Bool = false,
) -> Walk {
  segment_count = (creature.legs.map(leg => leg.segment).max() else 0) + 1
  plan = walk(creature, Motion.segmented(segment_count, duration, pose_at, tick), ground)
  stop = plan.halt?.time else duration
  expect_sound(creature, plan, stop, tick, time => {
    List.filled_by(segment_count, segment => pose_at(min(time, stop).float_seconds(), segment))
  }, ground, has_slivers)

  expect_true_halt(creature, plan, duration, tick, time => {
    List.filled_by(segment_count, segment => pose_at(time.float_seconds(), segment))
  }, ground)

  plan
}

// Expects the steps and gaits to keep every rule, for a body that's really in these poses.
pub fn expect_sound(
  creature: Creature,
  plan: Walk,
  stop: Duration,
  tick: Duration,
  poses_at: pure fn(Duration) -> List<Pose>,
  ground: Ground,
  has_slivers: Bool,
) {
  for count in 0..=(stop + creature.swing_time) / tick + 2 {
    time = tick * count
    poses = poses_at(time)
    expect_sound_legs(creature, plan, poses, time, ground)
    next = poses_at(time + tick)
    expect_in_reach_between(creature, plan, poses, next, time, tick)

    // The feet that are down change on the tick, and those before and after both have to do.
    expect is_supported(creature, plan, poses, time)
    expect is_supported(creature, plan, poses, time - 1us)
  }

  for (a, b) in creature.waits {
    for one in plan.footfalls_of(a) {
      expect plan.footfalls_of(b).all(other => one.land <= other.lift or other.land <= one.lift)
    }
  }

  expect_merged_in_order(creature, plan)
  var feet = List.filled_by(creature.legs.size, leg => plan.foot_at(leg, 0s))
  for step in plan.footfalls() {
    expect step.from == feet[step.leg] and plan.foot_at(step.leg, step.lift) == step.from
    expect step.lift < stop and step.land - step.lift == creature.swing_time.round_up(tick)
    expect step.lift == step.lift.round_up(tick)
    expect_clear_arc(step, ground, has_slivers)
    feet[step.leg] = step.to
  }

  for i, gait in plan.gaits {
    expect i == 0 or plan.gaits[i - 1].until <= gait.from
    expect_repeats(plan, gait, tick)
    expect_true_figures(creature, plan, gait, tick)
    expect_true_name(creature, plan, gait, tick)
  }
}

fn expect_merged_in_order(creature: Creature, plan: Walk) {
  steps = plan.footfalls()
  for i in 1..steps.size {
    expect (steps[i - 1].lift, steps[i - 1].leg) < (steps[i].lift, steps[i].leg)
  }

  for leg in 0..creature.legs.size {
    expect steps.filter(step => step.leg == leg) == plan.footfalls_of(leg)
  }
}

fn expect_sound_legs(
  creature: Creature,
  plan: Walk,
  poses: [Pose],
  time: Duration,
  ground: Ground,
) {
  for index, leg in creature.legs {
    foot = plan.foot_at(index, time)
    hip = placed(poses[leg.segment], leg.hip)
    expect (foot - hip).length() <= leg.reach * (1.0 + rounding)

    // A caller who finds the hip by `to_world` needn't allow for rounding.
    expect (foot - poses[leg.segment].to_world(leg.hip)).length() <= leg.reach
    if not plan.is_up(index, time) { expect ground(foot.xy()) == foot.z }
  }
}

// From one tick to the next, each hip is taken to move straight.
fn expect_in_reach_between(
  creature: Creature,
  plan: Walk,
  poses: [Pose],
  next: [Pose],
  time: Duration,
  tick: Duration,
) {
  for index, leg in creature.legs {
    from = placed(poses[leg.segment], leg.hip)
    to = placed(next[leg.segment], leg.hip)
    for count in 1..25 {
      passed = tick * count / 25
      hip = from + (to - from) * (passed.float_seconds() / tick.float_seconds())
      expect (plan.foot_at(index, time + passed) - hip).length() <= leg.reach * (1.0 + rounding)
    }
  }
}

// The count is a prime, so that these aren't the points that the planner looked at.
fn expect_clear_arc(step: Footfall, ground: Ground, has_slivers: Bool) {
  length = (step.to - step.from).length()
  for count in 0..=1999 {
    foot = step.arc(F64(count) / 1999)
    expect not is_buried(foot, graze * length, ground)
      or (has_slivers and is_in_sliver(foot, length / 16, ground))
  }
}

// Whether the foot is further than this inside the ground, from above and from the sides.
fn is_buried(foot: Vec3, depth: F64, ground: Ground) -> Bool {
  [vec2(0.0, 0.0), vec2(depth, 0.0), vec2(0.0, depth), vec2(-depth, 0.0), vec2(0.0, -depth)].all(
    offset => ground(foot.xy() + offset) is some(top) and foot.z < top - depth
  )
}

// Whether there's no square of this width, with a corner at the foot, that's all higher than it.
fn is_in_sliver(foot: Vec3, width: F64, ground: Ground) -> Bool {
  shares = List.filled_by(9, count => F64(count) / 8)
  List.filled_by(48, turn => tau * F64(turn) / 48).all(angle => {
    side = vec2(angle.cos(), angle.sin()) * width
    not shares.all(along => shares.all(across => {
      ground(foot.xy() + side * along + side.perpendicular() * across) is some(top) and top > foot.z
    }))
  })
}

// In every cycle of a gait, each leg lifts near its phase. A lift may be off the first cycle's beat
// in one direction, while the average is off it in the other.
fn expect_repeats(plan: Walk, gait: Gait, tick: Duration) {
  starts = cycle_starts(plan, gait)
  slack = 2 * (tick + gait.period / 24).float_seconds()
  expect starts.size > 3
  for cycle in 1..starts.size {
    expect (starts[cycle] - starts[cycle - 1] - gait.period).float_seconds().abs() <= slack
    for leg, phase in gait.phases {
      // Phases go round, so 0.98 may mean just before leg 0, and 0.02 just after its next lift.
      beats = [phase - 1.0, phase, phase + 1.0].map(turns => turns * gait.period.float_seconds())
      expect plan.footfalls_of(leg).any(step => {
        beats.any(beat => ((step.lift - starts[cycle - 1]).float_seconds() - beat).abs() <= slack)
      })
    }
  }
}

// Every leg has a phase, and steps once for each cycle, though its last may be off the beat.
fn expect_true_figures(creature: Creature, plan: Walk, gait: Gait, tick: Duration) {
  starts = cycle_starts(plan, gait)
  cycles = starts.size - 1
  expect starts.first() == gait.from and starts.last() == gait.until
  expect gait.period == (gait.until - gait.from) / cycles
  expect gait.phases.size == creature.legs.size and gait.phases.all(phase => 0.0 <= phase < 1.0)

  slack = tick + (starts[1] - starts[0]) / 25
  for leg in 0..creature.legs.size {
    steps = plan.footfalls_of(leg)
    expect steps.count(step => gait.from <= step.lift <= gait.until + slack) >= cycles
    expect steps.count(step => gait.from <= step.lift < gait.until - slack) <= cycles
  }

  ticks = (gait.until - gait.from) / tick
  down =
    List.filled_by(ticks, count => gait.from + tick * count).count(time => not plan.is_up(0, time))
  expect (gait.duty_factor - F64(down) / F64(ticks)).abs() < 1e-4
}

// The last of these is where the gait ends.
fn cycle_starts(plan: Walk, gait: Gait) -> List<Duration> {
  plan.footfalls_of(0).map(step => step.lift).filter(lift => gait.from <= lift <= gait.until)
}

// If a gait's name says that some legs step together, every cycle has a tick when they're all up.
fn expect_true_name(creature: Creature, plan: Walk, gait: Gait, tick: Duration) {
  legs = List.filled_by(creature.legs.size, leg => leg)
  groups = legs.map(leg => group_of(creature, gait.kind, leg))
  starts = cycle_starts(plan, gait)
  for cycle in 1..starts.size {
    ticks = (starts[cycle] - starts[cycle - 1]) / tick
    times = List.filled_by(ticks, count => starts[cycle - 1] + tick * count)
    for group in groups.filter(group => group is not none) {
      expect times.any(time => legs.all(leg => groups[leg] != group or plan.is_up(leg, time)))
    }
  }
}

// Legs get the same number if the name says that they step together.
fn group_of(creature: Creature, kind: GaitKind, leg: Int) -> Int? {
  sides = creature.legs.map(one => if one.hip.y + one.spread.y > 0.0 { 0 } else { 1 })
  places = creature.legs.map(one => (-one.segment, one.hip.x + one.spread.x))
  row = List
    .filled_by(sides.size, other => other)
    .count(other => sides[other] == sides[leg] and (places[other], other) < (places[leg], leg))

  match kind {
    :hop => 0
    :pace => sides[leg]
    :bound => row
    :trot | :tripod => (row + sides[leg]) % 2
    :alternating | :four_beat | :tetrapod | :wave | :unnamed => none
  }
}
